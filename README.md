# Cheapest Way to Connect

This page is for a student who is learning about minimum spanning trees. You draw or type some towns and priced links, and watch Kruskal's, Prim's and Borůvka's methods find the cheapest set of links that joins them. Every verdict comes with its reason. An accepted link shows the *divide* that it crosses most cheaply, which textbooks call a cut, and a rejected link shows the loop that it would close.

The page is written in Stet, and has no server. To start it, you need Stet and Node 22.15 or later. Run this command in the project's folder, and open the address that it prints:

    stet run --watch

The page opens on an example, so you can press Play at once. Help lists the keys.

## A worked example

Press "Type the map", replace the text in the box with this line, and press "Open as a new map".

    A-B 4, B-C 5, C-D 6, A-D 7, A-C 8

Press Play, or step with the arrow keys. Kruskal's method judges one link at each step, and its last caption is "The 4 towns are joined by 3 links, for a total of 15". The tabs of all three methods then say "Total 15".

Press "Copy the working", and you can paste this:

    Kruskal's method
    1. Accept A–B at 4 (divide around A)
    2. Accept B–C at 5 (divide around C)
    3. Accept C–D at 6 (divide around D)
    4. Reject A–D at 7 (loop A–B–C–D–A)
    5. Reject A–C at 8 (loop A–B–C–A)
    6. The 4 towns are joined by 3 links, for a total of 15
    Accepted in order: A–B, B–C, C–D

Now click the price of A–B on the map, to see its *range*, which is how far that price could move before the answer changes. The page says:

> **A–B stays accepted up to 7**
>
> Its price can rise by 3, and no fall would matter. At 8, A–D at 7 would take its place.

Slide the price to 8, and A–D does take its place, for "Total 18". That's only a trial, and "Put it back" ends it.

## What's proved, and what's only tested

These are proved, for every network that can be drawn:

- **The answer is right.** Accepted links never form a loop. All three methods finish, with the same links and total, and one tree for each piece of the network. No other choice that includes the accepted ticked links joins the same towns for less.
- **The reasons are true.** Each link gets one verdict. An accepted link is the cheapest across its divide, and a rejected link is the dearest on its loop. The map is given that divide or loop, apart from a ticked link's divide.
- **The ranges are exact.** Inside a link's range no verdict changes, and outside it just two do.
- **The methods keep to their rules** on how links rank, when a ticked link is accepted, where Prim's first tree starts, and what a round of Borůvka's method picks and accepts.
- **An edit changes only what it should.** A typed map has just what was read from its text, and the act of trying a price saves nothing.

The proofs stop short of the page. It's only tested that the page gives them the right map, link, price and start, and that it draws and words their answers rightly. Also only tested are the rest of each method's order, reading a whole list or any table, the map's layout and geometry, gestures, keys, Undo, saving, sharing, and keeping a tried price out of your own map.

The tests use generated maps where they can, and try a choice of window sizes. Line widths, colors and the rule about flicks were only checked by hand. Stet's pages are experimental, and this one has been tried only in Chromium, with emulated touch and no real phone.

## The rules

### Towns, links and editing

- There are up to 26 towns, named A to Z, and at most one link between any two. Prices are whole numbers from 0 to 9999, so totals are exact.
- With Draw, a click builds a town, and a drag from a town links it. A new link is priced by its length, and you can type over that.
- Without a mouse, T builds a town, Enter or Space selects one, and Shift with an arrow moves it.
- Building, moving, linking, repricing, ticking or removing changes nothing else, except that a removed town takes its links. So a move changes no price.
- Undo lasts until a reload, or until another tab changes the map.

### The methods

- Every method ranks ticked links ahead of the rest, then goes by price, and then by name, so no two links share a place. "Cheapest" and "dearest" mean first and last in that order.
- Each method gives every link just one verdict, which agrees with its answer. Kruskal's and Prim's go on until every link has one, and Borůvka's rejects the links inside a group at the end of each round. Textbooks often skip those steps, but then some links would have no reason.
- The rest of a rejected link's loop is accepted links, and it comes to no town twice.
- In a round of Borůvka's method, every group with a way out picks its cheapest link out, once. The round accepts just those picks, and each one's divide goes round a group that picked it, as that group was then.

### Prim's start

- Each tree starts at the first town in the alphabet that has a link and isn't yet in a tree, so a lone town is passed over.
- To start the first tree elsewhere, select a town and press "Start Prim's method here". The answer is the same.
- Your choice is forgotten on a new map or a reload, or when its town is removed, even if Undo brings the town back.

### Watching a run

- Each step shows the verdicts so far, and no others. The side panel has the method's sorted list, priority queue or merging groups. The tabs show all three methods after the same number of accepted links.
- Changing the links, their prices or their ticks starts an unfinished run again, but typing that leaves a price as it began leaves the run at its step. A finished run stays finished, and follows the change.
- In the middle of a run, selecting a judged link shows its verdict, with the divide or loop from its own step in place of the current one's. The other verdicts, the countries and the side panel stay at the current step. A link that isn't judged yet gives nothing away.
- When you look back in that way, a link across the divide that has since been accepted stays thick, in the divide's color, and keeps an accepted link's price tag.
- "Copy the working" copies the chosen method's whole run as plain text. Unless you've chosen a start, the same towns, prices and ticks give the same working, however you came by them.

### Ranges

- When the run has finished, every link has a range, which "Room to move" lists. It's the prices at which the same links are accepted, though the total follows any accepted link's price.
- A link's *rival* sets its range. An accepted link's rival is the cheapest other link across the gap that it would leave, if there is one. A rejected link's is the dearest other link on its loop.
- At any price outside the range, the link and its rival swap, and no other verdict changes.
- Selecting a link shows its range, with the divide or loop that its rival is part of.

### Trials

- The slider only tries a price, for just the selected link. The map, verdicts, totals and ranges follow it, as they would a typed price.
- A tried price isn't saved, shared or seen by another tab, and the typing box and the working always have the real one. "Keep this price" makes it real, as one step to undo.
- The real price comes back on "Put it back", on sliding back to it, on a reload, and when the link stops being selected. Undo during a trial only ends the trial. Afterward the page, Undo and Redo are as if there had been none.
- Any other edit ends the trial first, even one that's refused. That includes a tick, the start of a town's drag, "Change this map" and "Open as a new map". Opening the box, Cancel and "Copy the working" don't end it.

### Ticks

- Tick "Must be built" on a selected link, and it's accepted whatever it costs. Its price counts in the total, and its step says that it must be built, and shows no divide.
- The exception is that **ticked links that make a loop by themselves can't all be accepted.** The dearest on that loop is rejected, and left out of the total. It keeps its tick, and its step, the working and the last caption all say why.
- No price makes a ticked link swap with an unticked one. So unless a ticked link is on a loop of ticked links, its price has no limit, and its range shows no divide. An unticked link whose loop is otherwise all ticked stays rejected at any price.
- A ticked link has a ★ beside its price on the map, and beside its name or price in the panels. Its price tag has square corners, and keeps its size and place.
- Ticking or unticking is one step to undo. Ticks are saved and shared, and outlast a typed, tried or kept price. An address has an `m` after a ticked link's price, as in `BD9m`.

### Typed maps

"Type the map" takes a list of links or a table of distances. You get exactly the towns, prices and ticks that you typed, or the map doesn't change, apart from one case under Known limits. The box opens with your map's own list, stars and all, which reads back as the same towns, prices and ticks. A blank map's list is empty, and so is refused.

- **A list** has entries parted by new lines, commas or semicolons. An entry is a lone town's letter, or two letters and a price: `AB4`, `a b 4`, `B–A 4` or `A-B 4`. A star after the price ticks the link, as in `B-D 9*` or `B-D 9 *`. A link that's repeated at the same price counts once, and is ticked if any copy is.
- **A table** begins with a line of two or more different letters, parted by spaces or tabs. A row follows for each, in that order: its letter, and then a cell for every column, or for those up to and including its own. A pair's two cells must agree, unless one is empty or left off. If both are, there's no link.
- In a row that has tabs, leading ones aside, only tabs part the cells. A cell may be empty, spaces around it are ignored, and one with a space inside is refused.
- **In a table, a dash or 0 means no link,** and there are no stars. So use a list for a link that's free, as in `A-B 0`, or ticked.
- Lower case is fine, and blank lines and empty entries are ignored. A dash may be `-`, `–`, `—` or `−`, and a no-break space counts as a space. A price is only digits.
- Anything else is refused, with the first bad line's number, counting blank lines. A missing row is reported at the table's first line.
- **"Change this map"** is an edit like any other. It leaves just the text's ticks, moves no town that stays, and finds room for each new one. If the text means the present map, in any order, the map, the run, Undo and Redo stay as they were.
- **"Open as a new map"** asks and starts as New map does. The same towns and prices always get the same spots, whatever is ticked. Each piece gets one island, and the search looks for few crossings, but isn't sure to find the fewest. The first example gets at most two, and so do the ten random maps that are tested. Up to seven towns, all linked at one price of up to three digits, have no price on another at full size.
- In the box, Tab goes to the buttons and Escape cancels, but a click outside does nothing. If the edit is dropped for another tab's newer map, the box stays open with its text.

### Saving, sharing and new maps

- One map is kept in your browser, even through a crash. Share copies an address that holds it. Older saved maps and addresses still open.
- New map has examples, a random network and a blank one. It asks before it replaces a map of your own, and a typed map counts as your own.
- A shared address asks before it replaces any saved map that differs from it, even an example.
- All tabs show the same map. If one has slept through another's change, its next edit is dropped, and it shows the newer map with a notice.
- If the saved map can't be read, the first example opens, and the next save sets the old text aside under the key "network.unread".

### How the map is drawn

Lengths here are on a map that's 1000 units wide.

- Each group of joined towns is a country, and there's always water between two pieces. A piece is one island, unless another piece's towns get in its way. Then it's cut into several, and its links cross the water.
- A divide is drawn as a border, which a link goes over an odd number of times just when it crosses the divide. So a link may go over and back, and those that really cross are colored, and listed below the map. If a link goes over the coast of a divide's inside, the border follows that coast too.
- A link is straight unless a town is in its way, and then it bends round, more than 26 units from that town's middle. That clears the town's marker at full size, but in a smaller window the markers are enlarged, and may touch it.
- With nothing highlighted, no town covers a price. If towns leave a price no room on its link, it stands beside it, on a thin line.
- A price stands clear of other links whenever its own link has a place with 4 units to spare from links, prices and towns. In so tight a place, a thick link may still graze it. Where there's no such place, it may overlap links and other prices.
- From the top down, the map has the towns, the selected link, the link that's being judged, the rest of the divide or loop, and everything else. Each link's price is over it, and the order of Tab doesn't change.

### Small screens and touch

- On a touch screen, a swipe over the map scrolls the page, unless it starts on a town with Draw or Move. So one finger can reach the whole page without changing the map. A touch that only stops a flick changes nothing.
- In any window from 360 by 360 up, with a mouse or a touch screen, the toolbar and its hint are whole and apart, and the text of "Room to move" is whole.
- A refused price's warning covers no control, and none moves when it goes.

## Known limits

- **A table's row that has only spaces can't tell `1 200` from two cells,** and reads it as 1 and 200. It's refused only if the row then breaks another rule, so write `1200`.
- **Just after a crash,** a shared address may show your own saved map, with no question or notice. Open the address again.
- **An address that's cut short** may open as another map, with no warning. It can lack a link or a tick, or have only the first digits of its last price.
- **An open "Type the map" box** doesn't follow another tab's change, so "Change this map" overrides that change, with no notice. Undo, in the box's tab, gets it back.
- **After a click on a method,** the arrow keys change the method and don't step. They step again once the focus has left the methods, as it does with Tab.
- **A double click on "Open"** also builds a town, since its second click lands on the map.
- **A tap that slips about 6 px** is lost, and does nothing.
- **Following "To keep both, first use Share"** loses the map that was being opened. Share can't be reached until you've declined that map, which throws away its typed text or its address.

## The code

    stet test           # runs the tests, some of them in Chromium
    stet prove          # proves the claims
    stet release        # writes the site to site/dist

In site/src, rules/ has the network, the methods and the proofs, drawing/ has the map's geometry and layout, typing/ reads lists and tables, and words/ has the captions and the working. None of those has a var or a view. views/ has the markup and its styles, and state/ has the vars. Start there with own_map.stet, which has the only map that's saved, and then edits.stet, which changes it, and board.stet, which has the map on show.

A file's tests are beside it. Ticks and Prim's start cut across several files, so they have their own tests in state/. A spec function or a test's own model must share no code with what it checks.

The claims are in these places, in rules/ unless another folder is named:

| What's proved | Where |
|-|-|
| The ranking | `ties_are_broken` in links.stet |
| No loop, a tree for each piece, the least total, and ticks | theorems.stet |
| The methods finish and agree | `Method.run` and `run_all` in methods.stet |
| Verdicts, their reasons, and finding one to look back at | steps.stet, and `loop_closed_by` in loops.stet |
| Prim's first start, and Borůvka's rounds | `run` in prim.stet, `are_picks_for` in steps.stet, and `keeps_to_picks` in boruvka.stet |
| Rivals, ranges and their limits | `range_of` in ranges.stet, and `range_is_exact` in repricing.stet |
| The divide or loop that the map is given, and the order of its layers | drawing/scene.stet |
| Edits and trials | network.stet, and `try_price` in state/trial.stet |
| A typed map has what was read, and towns that stay keep their spots | `Problem.laid_over` in problem.stet, and `lay_out` in drawing/layout.stet |
| One entry of the box's list reads back | `entries_read_back` in typing/lists.stet |
| The list and the working use a copy of the map that forgets its links' order | `order_is_forgotten` in problem.stet |

Finding a loop or a range is also proved not to panic, given a link of the solved network, which is checked on every call. The other proofs say nothing about a call that panics.

The page uses Stet's look, icons, tabs, menus, dialog, toasts, tooltips, shortcuts, data_table, undo, and code_view's field for its numbered lines. It leaves out zoomable, since dragging and clicking on the map already draw on it, and panes, since the side panel needs only one width and has to move below the map on a phone. The sorted list and the queue are plain lists and not data tables, because their order is the method's and mustn't be changed.
