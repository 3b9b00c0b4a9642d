# Reviews

## 2027-01-08, at b5bd998

I found two bugs, both in narrow cases, and none in the three methods or the ranges.

### What I tried

All of it was on the built page, in Chromium.

- 120 typed maps of 2 to 26 towns, with ties, prices of 0 and 9999, separate pieces, and none, some or all of the links ticked. The totals, every range, and each divide and loop in all three workings agreed with a separate model.
- All 325 links on 26 towns, where each action took under a second, and 40 maps packed as tightly as they can be.
- Some 35 odd lists and tables, and 15 damaged, shortened or lengthened addresses.
- Drawing, erasing, ticking during a trial, Undo and Redo, keys while a dialog is open, two tabs, a frozen tab, Back, full storage, and killing the browser. No saved map was lost.
- A tick by touch at a phone's size, and the ticket's case 6 in dark mode.

### Bugs

**1. A table's cell with a space in it can be read as two prices, with no warning.** Paste this into "Type the map", with a tab for each `→`, and press "Change this map". It's a spreadsheet's lower triangle, with 1200 written as `1 200`.

    →A→B→C→D
    A→0
    B→900→0
    C→1 200→0→0
    D→400→0→0→0

- Right: it's refused at line 4, as `AB 1 000` is in a list. README.md says "A price is only digits", and "You get exactly the towns, prices and ticks that you typed, or the map doesn't change". With 1200 there, the total would be 2500.
- Seen: it's accepted. A–C costs 1, there's a link B–C at 200 that was never typed, and all three totals are 601.
- Likewise `→A→B→C`, `A→-`, `B→1 000→-`, `C→500→-→-` gives A–B at 1, with a plain or a no-break space. The two full square tables that I tried with such cells were refused.

**2. Just after a crash, a shared address can show a different map, with no question or notice.** In a new browser profile, open `/` and change the map to `AB4, BC5*`. Kill the browser (SIGKILL) a second or two later, start it again, and open `/?map=v1_P100x100_Q400x400_PQ3`.

- Right: it asks "Open the shared map?", as it does whenever another map is saved, or else it shows P–Q.
- Seen, three times in three: it shows A–B and B–C, says nothing, and takes the map out of the address bar. The student's map is safe, and opening the address again does ask.
- The same happens if you open the square map's address, wait 7 seconds, make that change, kill the browser and open that address again.

### For the owner to decide

- **Ticked links that make a loop aren't all built.** `AB7*, BC8*, AC9*` gives 15 and not 24, and the page says why. The ticket accepts every ticked link, but SPEC.md allows no loop. The last closing note asked this too.
- **A 0 in a table is no link, and nothing says so once it's read.** The table `A B C`, `A -`, `B 0 -`, `C 5 7 -` gives 12, where a free A–B would give 5. The box and Help do give the rule.
- **An address that's cut short can open as another map.** The square map's, without its last `_BD9`, opens with five links and no warning. One that loses only a last `m` loses that tick.
- **Prim's method can start at a town that's neither first nor chosen.** On the square map, open `BC1, CD2` as a new map, and Undo. Prim's working now begins "Start a tree at B", and after a reload, at A. Adding A to a map that began at B also leaves the start at B. The total is right, but README.md says that it starts at the first town until another is chosen.
- **An open box can put back what another tab has changed.** Open "Type the map", reprice A–B in a second tab, and press "Change this map" in the first. A–B has its old price in both, with no notice. Undo in the first tab gets the new one back.
