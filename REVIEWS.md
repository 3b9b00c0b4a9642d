# Reviews

## 2027-01-08, at b5bd998

I found two bugs, both in narrow cases, and none in the three methods or the ranges.

### What I tried

All of it was on the built page, in Chromium.

- 120 typed maps of 2 to 26 towns, with ties, prices of 0 and 9999, separate pieces, and none, some or all of the links ticked. The totals, every range, and each divide and loop in all three workings agreed with a separate model.
- All 325 links on 26 towns, where each action took under a second, and 40 maps packed as tightly as they can be.
- Some 35 odd lists and tables, and 15 damaged, shortened or lengthened addresses.
- Drawing, erasing, ticking during a trial, Undo and Redo, keys while a dialog is open, two tabs, a frozen tab, Back, full storage, and killing the browser. No saved map was lost.
- A tick by touch at a phone's size, and the ticket's case 6 in dark mode.

### Bugs

**1. A table's cell with a space in it can be read as two prices, with no warning.** Paste this into "Type the map", with a tab for each `→`, and press "Change this map". It's a spreadsheet's lower triangle, with 1200 written as `1 200`.

    →A→B→C→D
    A→0
    B→900→0
    C→1 200→0→0
    D→400→0→0→0

- Right: it's refused at line 4, as `AB 1 000` is in a list. README.md says "A price is only digits", and "You get exactly the towns, prices and ticks that you typed, or the map doesn't change". With 1200 there, the total would be 2500.
- Seen: it's accepted. A–C costs 1, there's a link B–C at 200 that was never typed, and all three totals are 601.
- Likewise `→A→B→C`, `A→-`, `B→1 000→-`, `C→500→-→-` gives A–B at 1, with a plain or a no-break space. The two full square tables that I tried with such cells were refused.

**2. Just after a crash, a shared address can show a different map, with no question or notice.** In a new browser profile, open `/` and change the map to `AB4, BC5*`. Kill the browser (SIGKILL) a second or two later, start it again, and open `/?map=v1_P100x100_Q400x400_PQ3`.

- Right: it asks "Open the shared map?", as it does whenever another map is saved, or else it shows P–Q.
- Seen, three times in three: it shows A–B and B–C, says nothing, and takes the map out of the address bar. The student's map is safe, and opening the address again does ask.
- The same happens if you open the square map's address, wait 7 seconds, make that change, kill the browser and open that address again.

### For the owner to decide

- **Ticked links that make a loop aren't all built.** `AB7*, BC8*, AC9*` gives 15 and not 24, and the page says why. The ticket accepts every ticked link, but SPEC.md allows no loop. The last closing note asked this too.
- **A 0 in a table is no link, and nothing says so once it's read.** The table `A B C`, `A -`, `B 0 -`, `C 5 7 -` gives 12, where a free A–B would give 5. The box and Help do give the rule.
- **An address that's cut short can open as another map.** The square map's, without its last `_BD9`, opens with five links and no warning. One that loses only a last `m` loses that tick.
- **Prim's method can start at a town that's neither first nor chosen.** On the square map, open `BC1, CD2` as a new map, and Undo. Prim's working now begins "Start a tree at B", and after a reload, at A. Adding A to a map that began at B also leaves the start at B. The total is right, but README.md says that it starts at the first town until another is chosen.
- **An open box can put back what another tab has changed.** Open "Type the map", reprice A–B in a second tab, and press "Change this map" in the first. A–B has its old price in both, with no notice. Undo in the first tab gets the new one back.

## 2027-01-08, a second review, at 06a8429

I found three bugs, all in how the page fits the screen. None gives a wrong tree, total or range, or loses a saved map. The code hasn't changed since the review above, so its findings stand.

### What I tried

All of it was on the released page, in Chromium. Touch screens were emulated.

- Some 5,000 random clicks, drags and keys in three sizes of window, mixing edits, ticks, trials, Undo and the three methods. After each, the verdicts, totals, sorted list and table of ranges agreed with a separate model, and the fields and the saved map agreed with the map on show.
- Phones and tablets, upright and on their sides, with swipes, unsteady taps and two fingers.
- Double clicks, odd text in Price, the keys after each kind of control, and a 27th town.
- Two tabs editing at once, blocked storage, a map saved in the old area, and 11 more pasted texts, including upper triangles, CSV and the same table twice.

### Bugs

**1. On a phone held sideways, the page can get stuck on the map.** On a touch screen of 844 by 390, open `/`, and flick up from the toolbar's row, to see the rest of the map and reach Play.

- Right: the page can still be scrolled. A student has to reach Play and the panels, and the ticket wants the tick box to work on a phone.
- Seen, twice in two, and at 780 by 360: it stops about 177 px down, where the map fills the screen and no button shows. Swipes up or down do nothing, at the edges or in the middle. At 844 by 390, two fingers do nothing either.
- A reload comes back to the same place. Turning the phone upright frees it.
- A swipe up from G builds a town M and a link G–M at 30, while Undo is out of reach.

**2. After a refused price, the first press on "Must be built" is lost.** On the square map, in a window of 1000 by 700, finish the run and select B–D. Type `2.5` as its price, and click the tick box.

- Right: B–D is ticked at its old price of 9, and the totals are 18, as they are at 1366 by 768.
- Seen: the warning goes, the box stays empty, and the totals stay at 15. It's the same at 1180 by 700, and by touch at 390 by 800. After a price that's allowed, such as 3, the press works.

**3. On a touch screen, the table of ranges and the toolbar are cut off.** At 360 by 740, open `/?map=v1_A300x100_B700x100_C700x500_AB8888m_BC8889_AC9000`, and finish the run.

- Right: "Room to move" says that A–C stays rejected "down to 8890", and that the others stay "accepted".
- Seen: "down to 8…". Every "accepted" is "accep…", as it is at 390 and 1024 wide too.
- At 920 by 560, and at a large phone's 915 by 412, 15 px of both Draw and Redo are cut off. README.md says that the toolbar is whole "from 360 by 560 up", and with a mouse it is.

### For the owner to decide

- **Following "To keep both, first use Share" loses the map that was being opened.** On the square map, type `PQ1,QR2,RS3` and press "Open as a new map". Share can't be reached until you press "Keep mine" and then Cancel, which throws the text away. With a shared address, "Keep mine" takes it out of the address bar and the history.
- **A double click on "Open" also builds a town.** With a map saved, at 1366 by 768, open `/?map=v1_P100x100_Q400x400_PQ3_R800x300_QR4` and double-click Open. There's a lone town A where the button was, and the run ends "2 trees with 2 links".
- **After a click on a method, the arrow keys change the method.** Click Prim and press the right arrow, and you get Borůvka's. That's usual for tabs, but README.md says "Choose a method, and press Play or step with the arrow keys."
- **A tap that slips 6 px does nothing on a phone.** At 390 wide, one that slips 5 px selects the link. Check this with a real finger.
