import test_tabs { css, open_tab }
import ../page_helpers {
  choose_link, choose_method, copied_working, fill_map_box, has_total, map_box_field, open_finished,
  prices, saved_text, slide_price, square_map, text_of, tick_box, towns, type_map,
}
import ../rules/links { every_town, letter }

with test_tabs

const square_list = "A-B 4\nA-C 8\nA-D 7\nB-C 5\nB-D 9\nC-D 6"

expect read_problem(list_example) == read_problem(table_example)

test "the map's own list, in any order, leaves the run, Undo and Redo as they were" {
  set_time_limit(120s)
  tab = open_tab(square_map)
  tab.reload()
  tab.press("t")
  tab.click("Undo")
  tab.type("Step", "2")
  before = saved_text(tab)
  tab.click("Type the map")
  expect tab.value(map_box_field) == square_list
  if each(false, true) { fill_map_box(tab, "dc6, db9, cb5, da7, ca8, ba4, a") }
  tab.click("Change this map")
  expect not tab.is_visible(map_box_field)
    and tab.value("Step") == "2"
    and saved_text(tab) == before
  expect tab.is_disabled("Undo") and not tab.is_disabled("Redo")
}

test "the box has the real price during a trial, which only an edit ends" {
  set_time_limit(120s)
  tab = open_finished(square_map)
  slide_price(tab, "A–B", 8)
  tab.click("Type the map")
  expect tab.value(map_box_field) == square_list
  tab.click("Cancel")
  expect prices(tab) == "8 5 6 7 8 9"
  type_map(tab, each(square_list, "nonsense"), "Change this map")
  expect prices(tab) == "4 5 6 7 8 9"
}

test "a refused text stays in the box, and nothing else changes" {
  set_time_limit(120s)
  tab = open_tab(square_map)
  tab.reload()
  tab.type("Step", "2")
  before = saved_text(tab)
  tab.click("Type the map")
  button = each("Change this map", "Open as a new map")
  for (text, complaint) in [
    ("AB 4\n\nBC 2.5", "Line 3:"),
    ("AB 4\nBC 5\nBA 6", "Line 3: A–B has two prices, 4 and 6."),
    ("AB 10000", "Line 1: “10000”"),
    ("AB -4", "Line 1: “-4”"),
    ("AB 1,200", "Line 1: “200”"),
    ("AA 3", "Line 1: A can't"),
    ("AB 4, C*", "Line 1: “C*”"),
    ("AB* 4", "Line 1: A star"),
    ("AB 4**", "Line 1: A star"),
    ("Leeds York 24", "Line 1: “Leeds York 24”"),
    ("A B C\nA - 3 5\nB 3 - 2\nC - 2 -", "Line 4: The two cells for A–C"),
    ("A B C\nA - 3\nB 3 - 2\nC 5 2 -", "Line 2: A's row has 2 cells"),
    ("A B C\nA - 3 5\nB 3 - 2", "C has no row"),
    ("", "There are no towns"),
  ] {
    fill_map_box(tab, text)
    tab.click(button)
    expect text_of(tab, "dialog [role=alert]").contains(complaint)
      and tab.value(map_box_field) == text
  }

  tab.click("Cancel")
  expect prices(tab) == "4 5 6 7 8 9" and towns(tab) == "ABCD" and tab.value("Step") == "2"
  expect tab.is_disabled("Undo") and saved_text(tab) == before
}

test "a spreadsheet's price with a space in it is refused by either button" {
  set_time_limit(120s)
  cells = "\tA\tB\tC\tD\nA\t0\nB\t900\t0\nC\t1 200\t0\t0\nD\t400\t0\t0\t0"
  tab = open_finished(square_map)
  type_map(tab, cells, each("Change this map", "Open as a new map"))
  expect text_of(tab, "dialog [role=alert]").starts_with("Line 4: “1 200” isn't a price.")
  tab.click("Cancel")
  expect has_total(tab, 15)

  type_map(tab, cells.replace("1 200", "1200"), "Change this map")
  expect has_total(tab, 2500)
  tab.click("Type the map")
  expect tab.value(map_box_field) == "A-B 900\nA-C 1200\nA-D 400"
}

test "a change keeps the old towns' spots, is saved, and is one step to undo" {
  set_time_limit(120s)
  tab = open_finished(square_map)
  before = saved_text(tab)
  type_map(tab, square_list.replace("A-B 4", "A-B 8").replace("B-D 9", "D-E 1"), "Change this map")
  expect saved_text(tab).contains("_A300x100_B700x100_C700x500_D300x500_E")
  expect text_of(tab, ".caption h2") == "The 5 towns are joined by 4 links, for a total of 19"

  second = open_tab("/")
  expect towns(second) == "ABCDE" and prices(second) == "8 5 6 7 8 1"
  tab.click("Undo")
  expect saved_text(tab) == before and text_of(tab, ".caption h2").ends_with("a total of 15")
}

test "an unfinished run starts again for a new price, but not for a lone town" {
  tab = open_tab(square_map)
  tab.type("Step", "2")
  type_map(tab, square_list + "\nZ", "Change this map")
  expect towns(tab) == "ABCDZ" and tab.value("Step") == "2"
  type_map(tab, square_list.replace("9", "10"), "Change this map")
  expect towns(tab) == "ABCD" and tab.value("Step") == "0"
}

test "a change leaves just the text's ticks, and the box writes their stars" {
  set_time_limit(120s)
  tab = open_finished(square_map)
  type_map(tab, "AB4, BC5, CD6, AD7, ca 8 *, BD9, DB9*", "Change this map")
  expect prices(tab, ".accepted") == "4 8★ 9★" and has_total(tab, 21)
  tab.click("Type the map")
  expect tab.value(map_box_field) == "A-B 4\nA-C 8*\nA-D 7\nB-C 5\nB-D 9*\nC-D 6"
  fill_map_box(tab, each(square_list, "A B C D\nA -\nB 4 -\nC 8 5 -\nD 7 9 6 -"))
  tab.click("Change this map")
  expect prices(tab) == "4 5 6 7 8 9" and has_total(tab, 15)
  tab.click("Undo")
  expect has_total(tab, 21)
}

test "seven towns open with two ticks, which can be taken off" {
  set_time_limit(120s)
  distances = """
    AB48, AC117, AD92, AE70, AF141*, AG66, BC92, BD63, BE55, BF109, BG81
    CD35, CE88, CF42, CG130, DE63, DF57, DG104*, EF96, EG39, FG125
    """

  tab = open_tab("/")
  type_map(tab, distances, "Open as a new map")
  tab.click("Go to the end")
  expect has_total(tab, 409)
  expect copied_working(tab).ends_with("\nAccepted in order: D–G, A–F, C–D, E–G, C–F, A–B")
  for name in ["A–F", "D–G"] {
    choose_link(tab, name)
    tab.click(tick_box)
  }

  expect has_total(tab, 282)
}

test "the text isn't lost when another tab's map turns out to be newer" {
  tab = open_tab(square_map)
  tab.store(:unsent, "network", `"v1_A100x100_B400x100_AB30"`, is_heard: false)
  type_map(tab, "XY 1", "Change this map")
  expect towns(tab) == "AB" and tab.value(map_box_field) == "XY 1"
  tab.click("Change this map")
  expect towns(tab) == "XY"
}

test "the box works by keyboard, and its keys aren't the map's" {
  tab = open_tab(square_map)
  tab.press_in("Type the map", "enter")
  expect tab.is_focused(map_box_field)
  for key in ["ctrl+z", "tab", "t"] { tab.press(key) }
  expect tab.is_focused("Cancel") and tab.value(map_box_field) == square_list
  tab.press("escape")
  expect tab.is_focused("Type the map") and towns(tab) == "ABCD"
  for key in ["enter", "ctrl+a", "p", "t", "7", "shift+tab", "enter"] { tab.press(key) }
  expect towns(tab) == "PT" and prices(tab) == "7"
}

test "a list opens at the same spots when it's typed in the reverse order" {
  set_time_limit(120s)
  (tab, other) = (open_tab("/"), open_tab("/", browser: "friend"))
  type_map(tab, "Y-X 0\ns t 7; SP3, p–q 2\n\nQ-T 4, PT 4, TS 7,\nM", "Open as a new map")
  type_map(other, "M\nTS 7, PT 4, Q-T 4\n\np–q 2, SP3; s t 7\nY-X 0", "Open as a new map")
  expect towns(tab) == "MPQSTXY"
    and prices(tab) == "2 3 4 4 7 0"
    and saved_text(tab) == saved_text(other)
  choose_method(tab, "Prim")
  expect copied_working(tab).starts_with("Prim's method\n1. Start a tree at P\n2. Accept P–Q at 2 ")
}

test "seven towns from a table have every price clear, and Prim's working follows its start" {
  set_time_limit(120s)
  distances = """
        A   B   C   D   E   F   G
    A   -
    B  48   -
    C 117  92   -
    D  92  63  35   -
    E  70  55  88  63   -
    F 141 109  42  57  96   -
    G  66  81 130 104  39 125   -
    """

  tab = open_tab("/")
  tab.resize(1280, 800)
  type_map(tab, distances, "Open as a new map")
  boxes = tab.bounding_boxes(css(".tag"))
  expect boxes.size == 21
  for at, box in boxes { expect not boxes[..at].any(other => other.overlaps(box)) }

  tab.click("Go to the end")
  expect has_total(tab, 282)
  choose_method(tab, "Prim")
  expect copied_working(tab).ends_with("\nAccepted in order: A–B, B–E, E–G, B–D, C–D, C–F")
  tab.press_in("Town F", "enter")
  tab.click("Start Prim's method here")
  expect copied_working(tab).ends_with("\nAccepted in order: C–F, C–D, B–D, A–B, B–E, E–G")
}

test "a list, a table and a spreadsheet's cells open the same map" {
  set_time_limit(120s)
  var maps = Set<Text>()
  for text in [
    "CD 4, AD 5, BC 2, AB 3",
    "A B C D\nA 0 3 0 5\nB 3 0 2 –\nC - 2 0 4\nD 5 0 4 0",
    "\tA\tB\tC\tD\nA\t\t3\t\t5\nB\t\t\t2\t\nC\t\t\t\t4\nD\t\t\t\t",
  ] {
    tab = open_tab("/")
    type_map(tab, text, "Open as a new map")
    expect prices(tab) == "3 5 2 4"
    _ = maps.add(saved_text(tab))
    tab.click("Undo")
    tab.close()
  }

  expect maps.size == 1
}

test "the first example's own list opens as the same towns and links" {
  tab = open_tab("/")
  before = (towns(tab), text_of(tab, ".entry"))
  tab.type("Step", "3")
  tab.click("Type the map")
  tab.click("Open as a new map")
  expect (towns(tab), text_of(tab, ".entry")) == before and tab.value("Step") == "0"
}

test "a full table of every letter opens, and outlasts a reload" {
  set_time_limit(120s)
  var text = every_town.map(letter).join(" ")
  for town in every_town {
    text.add("\n{letter(town)}{" 7".repeat(town)} -{" 7".repeat(25 - town)}")
  }

  tab = open_tab("/")
  type_map(tab, text, "Open as a new map")
  opened = saved_text(tab)
  tab.reload()
  expect tab.count(css(".tag")) == 325 and saved_text(tab) == opened
  expect copied_working(tab)
    .contains("326. The 26 towns are joined by 25 links, for a total of 175\n")
}

test "the box fits a phone, with a long line and a complaint in it" {
  tab = open_tab("/")
  tab.resize(360, each(560, 740))
  tab.tap("Type the map")
  fill_map_box(tab, "W".repeat(200))
  tab.tap("Open as a new map")
  box = tab.bounding_box(css("dialog"))
  expect box.x >= 0.0 and box.x + box.width <= 360.0
  expect not tab.overflows_horizontally(css("dialog"))
  expect box.overlaps(tab.bounding_box(css("dialog [role=alert]")))
  fill_map_box(tab, "AB 4")
  tab.tap("Open as a new map")
  expect copied_working(tab).ends_with("Accepted in order: A–B")
}
