# Cheapest Way to Connect

Draw towns and priced links, and watch Kruskal's, Prim's and Borůvka's methods find the cheapest set of links that joins them. Water keeps the pieces of the network apart, and each group of joined towns is a country. An accepted link shows the divide that it crosses most cheaply, as a border on the map. A rejected link shows the loop that it would close.

It's a web page with no server, written in Stet. Stet's pages are experimental, and this one has been tried only in Chromium.

    stet run --watch    # serves it, and prints its address (needs Node 22.15 or later)
    stet test           # runs the tests, some of them in Chromium
    stet prove          # proves the claims
    stet release        # writes the site to site/dist

## Using it

- **Watch.** Choose a method, and press Play or step with the arrow keys. The panel at the side has its sorted list, priority queue or merging groups. The tabs show all three methods after the same number of accepted links. Select a link that's been judged to see its divide or loop again.
- **Draw.** Click to build a town, and drag from a town to link it. A new link is priced by its length, and you can type over that. New map has examples, a random network and a blank one.
- **On a touch screen,** a swipe over the map scrolls the page, unless it starts on a town with Draw or Move.
- **Tick "Must be built"** on a selected link, to find the cheapest way that includes it.
- **Type the map** as a list of links or a table of distances, to change your map or to open a new one.
- **Copy the working** of the chosen method's whole run, as plain text.
- **Ask "what if?"** When the run has finished, select a link to see how far its price could move, and which link it would swap with. Slide its price past that point to watch the answer change. That's only a trial, until you press "Keep this price".
- **Select a town** to start Prim's method there. Without a mouse, T builds a town, Enter or Space selects one, and Shift with an arrow moves it.

One map is kept in your browser, even through a crash, and New map asks before it replaces one of your own. Share copies an address that holds it. Help lists the keys.

These are its known limits:

- **Just after a crash,** a shared address may show your own saved map, with no question or notice. Open the address again.
- **An address that's cut short** may open as another map, with no warning. It can lack a link or a tick, or have only the first digits of its last price.
- **An open "Type the map" box** doesn't follow another tab's change, so "Change this map" overrides that change, with no notice. Undo, in the box's tab, gets it back.
- **After a click on a method,** the arrow keys change the method and don't step. They step again once the focus has left the methods, as it does with Tab.
- **A double click on "Open"** also builds a town, since its second click lands on the map.
- **A tap that slips about 6 px** is lost, and does nothing.
- **Following "To keep both, first use Share"** loses the map that was being opened. Share can't be reached until you've declined that map, which throws away its typed text or its address.

## The rules that it keeps

These are proved, for every network that can be drawn. The files are in site/src/rules.

"Cheapest" and "dearest" mean first and last in this order: ticked links ahead of the rest, then by price, and then by name. A ticked link still counts in the total at its own price.

| Rule | Where |
|-|-|
| Links rank in that order, and no two share a place in it. | `ties_are_broken` in links.stet |
| At every step, the accepted links form no loop. | `has_no_loop` in theorems.stet |
| All three methods end with the same total, and the same links, wherever Prim's starts. | `run_all` in methods.stet |
| Prim's first tree starts at the chosen town, or with no choice at the first town in the alphabet that has a link. | `run` in prim.stet |
| No method runs forever. | `Method.run` in methods.stet |
| The total is what the accepted links cost. No other choice that includes the accepted ticked links joins the same towns for less. | `is_cheapest` in theorems.stet |
| A ticked link is accepted, unless other accepted ticked links already join its ends. | `ticked_is_accepted` in theorems.stet |
| At the end, accepted links join two towns just when the network does, so each piece has one tree. | `has_a_tree_for_each_piece` in theorems.stet |
| Each method gives every link just one verdict, which agrees with its answer. Each step has the links accepted so far, and no others. | `judges_each_once` in steps.stet |
| An accepted link is the cheapest across its step's divide. | `Step` in steps.stet |
| A rejected link always has a loop, and is the dearest on it. The rest of the loop is accepted links, and it comes to no town twice. | `loop_closed_by` in loops.stet |
| At each verdict, the map is given that divide or loop, or no divide for an accepted ticked link. It's told that a link is rejected from that step on, and not before. | `Scene.at` in ../drawing/scene.stet |
| Looking back finds a link's verdict just when the run has reached it, and changes no verdict on the map. | `judged_by` in steps.stet, `Scene.recalling` in ../drawing/scene.stet |
| In a round of Borůvka's method, every group with a way out picks once, and picks its cheapest link out. | `are_picks_for` in steps.stet |
| The round accepts all of its picks and nothing else. Each one's divide goes round a group that picked it, as that group was then. | `keeps_to_picks` in boruvka.stet |
| After a run, every link has a range of prices, which its rival sets. An accepted link's rival is the cheapest other link across the gap that it would leave, if there is one. A rejected link's is the dearest other link on its loop. | `range_of` in ranges.stet |
| At any price inside that range, no verdict changes. At any price outside it, the link and its rival swap, and nothing else changes. A ticked link never swaps with an unticked one. | `range_is_exact` in repricing.stet |
| With a range, the map is given a divide or loop that the rival is part of. A ticked link with an unticked rival gets none. | `Scene.about` in ../drawing/scene.stet |
| A selected link is put in the top layer. The link that's being judged is next, and then the rest of its divide or loop. | `explained_is_on_top` in ../drawing/scene.stet |
| Building, moving, linking, repricing, ticking or removing changes nothing else, so a new price keeps a tick. The one exception is that a removed town takes its links. | network.stet |
| Trying a price replaces just that link's price, so the rules above still hold. Setting it saves nothing. | `Network.with_price` in network.stet, `try_price` in ../state/trial.stet |
| A typed map, changed or new, has just the towns, links, prices and ticks that were read from the text. | `Problem.laid_over` in problem.stet, `lay_out` in ../drawing/layout.stet |
| "Change this map" moves no town that stays. Given the towns, prices and ticks that the map has already, in any order, it leaves the map as it was. | `Problem.laid_over` in problem.stet |
| Any one link or town, as the box writes it, reads back as itself, with its tick. | `entries_read_back` in ../typing/lists.stet |
| The box's list and the working are made from a copy of the map that's the same whatever order its links were added in. | `order_is_forgotten` in problem.stet |

Finding a loop or a range is also proved not to panic, given a link of the solved network, which is checked on every call. The other proofs say nothing about a call that panics.

The proofs stop short of the page. It's only tested that the page gives these rules the right map, link, price and chosen start, and that it draws and words their answers rightly. That includes which links it colors as accepted, rejected, or part of a divide or loop, and keeping a tried price out of your own map. Reading a whole list or any table isn't proved either.

These are only tested:

- **Each method's order:** Kruskal's sorted list, Prim's queue and where its later trees start, and the numbers of Borůvka's rounds and the order within each. The generated networks use every letter, and prices at both ends of their range and between. They come with no ticks, a few, and enough to make loops.
- **The border.** A link goes over it an odd number of times just when it crosses the divide. That's tested on generated maps, including tangled ones, with the divides of all three methods and of the ranges.
- **The links and prices.** On generated maps, including ones packed as tightly as they can be, a link stays more than 26 units from the middle of any third town, which clears its marker at full size. In a smaller window the markers are enlarged, and may touch it. No town covers a price at any of the three marker sizes, which is measured with nothing highlighted.
- **Clear prices.** On those maps and at those sizes, a price is on another link only if its own has no clear place. Both are measured point by point.
- **What's on top,** and the order of Tab: at every step of each method on the first example, and at a few steps of a crowded map.
- **Trials.** On a few generated maps, a tried price shows the same verdicts, totals and ranges as a typed one. After each of 18 ways to end a trial, the page, the saved map, Undo and Redo match a page that never had it.
- **The toolbar and the hint** are whole and apart in 72 sizes of window, from 360 by 360 up. The widest text of "Room to move" is whole at 12 widths. Both are tried with a mouse and with a touch screen.
- **Scrolling by finger.** On four sizes of phone, one finger takes the page to its end and back without changing the map. A test's finger can't flick, so it was checked by hand that a touch which stops a flick changes nothing. Touch is emulated, and no real phone has been tried.
- **A refused price's warning** covers no control, and none moves when it goes, in six sizes of window, with a mouse and with a touch screen.
- **The islands.** On generated maps, there's always water between two pieces, and a link's ends are on one island unless another piece has a town near it.
- **The captions.** Those of the verdicts are compared, on generated networks with and without ticks, with the links that the map picks out. The rest have fixed examples.
- **Reading a text.** Generated lists and tables, in many spellings, give the links that they were made from, and generated maps' own lists read back with the same ticks. In generated tables with tabs, any cell that's broken in two is refused at its line. Other refusals and their line numbers have fixed examples, and so does their leaving the page as it was.
- **A typed map's layout.** On generated problems, each piece is one island, and there's room for each new town. The first example and ten random maps get at most two crossings. Up to seven towns, all linked at one price of up to three digits, have no price on another at full size. The search isn't sure to find the fewest crossings.
- **The working.** Its wording has fixed examples. No method's steps depend on the order of the links, on generated networks, so they're the ones that the page shows. After random edits, Undo and Redo, Prim's working is the one for the map as it stands.
- **The rest of the page:** its markers, stars, tick box, lists, gestures, undo, saving and sharing. No test can read a line's width or a color, so those were only checked in pictures.

## Choices that the brief left open

- There are up to 26 towns, named A to Z, and at most one link between any two. Prices are whole numbers from 0 to 9999, so totals are exact.
- Of two links at one price, the first in the alphabet counts as the cheaper, unless just one of them is ticked.
- "The answer changes" means that different links are accepted. The total, of course, follows any accepted link's price.
- Kruskal's and Prim's methods go on until every link has its verdict, and Borůvka's rejects the links inside a group at the end of each round. Textbooks often skip those steps, but then some links would have no reason.
- Changing the links in the middle of a run starts it again, but typing that leaves a price as it began leaves the run at its step. A finished run stays finished, and follows the change.
- A piece is one island, unless another piece's towns get in its way. Then it's cut into several, with its links crossing the water, since two pieces never share land. If a link goes over the coast of a divide's inside, the border follows that coast too.
- A link is straight unless a town is in its way, and then it bends round. It may still pass through another group's land, and so go over a border and back. The links that really cross the divide are colored, and listed below the map.
- A price stands clear of other links whenever its own link has a place that's clear of links, prices and towns. A place counts if it has 4 units to spare all round, on a map 1000 wide, and in so tight a place a thick link may still graze the price's edge. Where there's none, the price may overlap links and other prices. If towns leave it no room on its link, it stands beside it, on a thin line. Moving a town changes no price.
- The link that's being judged or is selected is drawn over every other link and price, with its own price on top. If there's one of each, the selected one is uppermost, since the panel is about that one. The rest of the divide or loop goes over the links and prices that play no part. Towns are over them all, and the order of Tab doesn't change.
- The "what if?" slider only tries a price. The map, verdicts, totals and ranges follow it, but it isn't saved, shared or seen by another tab. "Keep this price" makes it real, as one step to undo.
- The real price comes back on "Put it back", on sliding back to it, on a reload, and when the link stops being selected. Any other edit ends the trial first, even one that's refused, and a town's drag does so as it begins. Undo during a trial only ends the trial.
- Undo lasts until a reload, or until another tab changes the map.
- All tabs show the same map. If one has slept through another's change, its next edit is dropped, and it shows the newer map with a notice.
- If the saved map can't be read, the first example opens, and the next save sets the old text aside under the key "network.unread".
- Each of Prim's trees starts at the first town in the alphabet that has a link and isn't yet in a tree, so a lone town is passed over. The exception is a start that you've chosen for the first tree. That's forgotten when its town is removed, even if Undo brings the town back, and on a new map or a reload.
- In the middle of a run, a selected link that has been judged shows its verdict, with the divide or loop from its own step in place of the current step's. The other verdicts, the countries and the side panel stay at the current step. A link across that divide that has since been accepted stays thick, in the divide's color, and keeps an accepted link's price tag. A link that isn't judged yet gives nothing away.

## Links that must be built

No other choice that includes your ticked links joins the same towns for less. With nothing ticked, every answer is what it was before there were ticks, and older saved maps and addresses still open.

- Every method ranks ticked links ahead of the rest, and among themselves by price and then name. A ticked link is accepted whatever it costs, its price counts in the total, and no other link can replace it. Its step says that it must be built, and shows no divide.
- **Ticked links that make a loop by themselves can't all be accepted,** since accepted links never form a loop. The one that ranks last on that loop is rejected, and left out of the total. It keeps its tick, and its step, the working and the last caption all say why. Only then can a price make a ticked link give way, and only to another ticked link.
- An unticked link whose loop is otherwise all ticked stays rejected at any price.
- A ticked link has a ★, beside its price on the map and beside its name or price in the panels. Its price tag has square corners, and keeps its size and place.
- Ticking or unticking is one step to undo, and the run responds as to a new price. Like any edit, it ends a trial. Ticks are saved and shared, and outlast a typed, tried or kept price. An address has an `m` after a ticked link's price, as in `BD9m`.
- In a typed list, a star after the price ticks the link, as in `B-D 9*` or `B-D 9 *`. A repeated link is ticked if any copy is. The box writes the stars, and "Change this map" leaves just the text's ticks. A table has none, and a star anywhere else is refused.

## Typing a map, and copying its working

You get exactly the towns, prices and ticks that you typed, or the map doesn't change. The one limit is a spaced price in a table's row that has only spaces, as given below. Any map's own list reads back as the same towns, prices and ticks, though a blank map's is empty, and so is refused. Unless you've chosen a start, the same towns, prices and ticks give the same working, however you came by them.

- **A list** has entries parted by new lines, commas or semicolons. An entry is a lone town's letter, or two letters and a price: `AB4`, `a b 4`, `B–A 4` or `A-B 4`. A link that's repeated at the same price counts once.
- **A table** begins with a line of two or more different letters, parted by spaces or tabs. A row follows for each, in that order: its letter, and then a cell for every column, or for those up to and including its own. A pair's two cells must agree, unless one is empty or left off. If both are, there's no link.
- In a row that has tabs, leading ones aside, only tabs part the cells. A cell may be empty, spaces around it are ignored, and one with a space inside is refused.
- **A row with only spaces can't tell `1 200` from two cells,** and reads it as 1 and 200. It's refused only if the row then breaks another rule, so write `1200`.
- **In a table, a dash or 0 means no link, so a table can't give a link that's free.** Use a list for that, as in `A-B 0`.
- Lower case is fine, and blank lines and empty entries are ignored. A dash may be `-`, `–`, `—` or `−`, and a no-break space counts as a space. A price is only digits.
- Anything else is refused, with the first bad line's number, counting blank lines. A missing row is reported at the table's first line.
- **"Change this map"** keeps the spots of the towns that stay, and the run responds as to any edit. If the text means the present map, the run, Undo and Redo stay as they were.
- **"Open as a new map"** asks and starts as New map does, and the same towns and prices always get the same spots, whatever is ticked. A typed map is the student's own, so New map asks before it replaces one.
- Either button ends a trial, even if the text is refused. Opening the box, Cancel and "Copy the working" don't, and the box and the working always have the real prices.
- In the box, Tab goes to the buttons and Escape cancels, but a click outside does nothing. If the edit is dropped for another tab's newer map, the box stays open with its text.

## The code

In site/src, rules/ has the network, the methods and the proofs, drawing/ has the map's geometry and layout, typing/ reads lists and tables, and words/ has the captions and the working. None of those has a var or a view. state/ has the vars, and views/ has the markup and its styles.

The page uses Stet's look, icons, tabs, menus, dialog, toasts, tooltips, shortcuts, data_table, undo, and code_view's field for its numbered lines. It leaves out zoomable, since dragging and clicking on the map already draw on it, and panes, since the side panel needs only one width and has to move below the map on a phone. The sorted list and the queue are plain lists and not data tables, because their order is the method's and mustn't be changed.
