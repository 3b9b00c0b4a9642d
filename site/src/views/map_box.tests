import test_tabs { BrowserTab, css, open_tab }
import ../page_helpers { choose_link, prices, square_map, text_of, towns }

with test_tabs

const field = "Towns and links"
const square_list = "A-B 4\nA-C 8\nA-D 7\nB-C 5\nB-D 9\nC-D 6"

fn enter(tab: BrowserTab, text: Str) {
  tab.type(field, "")
  tab.paste(field, text)
}

fn type_map(tab: BrowserTab, text: Str, button: Str) {
  tab.click("Type the map")
  enter(tab, text)
  tab.click(button)
}

fn saved(tab: BrowserTab) -> Text {
  tab.stored(:unsent, "network") else panic("nothing is saved")
}

expect read_problem(list_example) == read_problem(table_example)

test "the map's own list, in any order, leaves the run, Undo and Redo as they were" {
  tab = open_tab(square_map)
  tab.reload()
  tab.press("t")
  tab.click("Undo")
  tab.type("Step", "2")
  before = saved(tab)
  tab.click("Type the map")
  expect tab.value(field) == square_list
  if each(false, true) { enter(tab, "dc6, db9, cb5, da7, ca8, ba4, a") }
  tab.click("Change this map")
  expect not tab.is_visible(field) and tab.value("Step") == "2" and saved(tab) == before
  expect tab.is_disabled("Undo") and not tab.is_disabled("Redo")
}

test "the box has the real price during a trial, which only an edit ends" {
  set_time_limit(120s)
  tab = open_tab(square_map)
  tab.click("Go to the end")
  choose_link(tab, "A–B")
  tab.type("Try another price", "8")
  tab.click("Type the map")
  expect tab.value(field) == square_list
  tab.click("Cancel")
  expect prices(tab) == "8 5 6 7 8 9"
  type_map(tab, each(square_list, "nonsense"), "Change this map")
  expect prices(tab) == "4 5 6 7 8 9"
}

test "a refused text stays in the box, and nothing else changes" {
  set_time_limit(120s)
  tab = open_tab(square_map)
  tab.reload()
  tab.type("Step", "2")
  before = saved(tab)
  tab.click("Type the map")
  for (text, complaint) in [
    ("AB 4\n\nBC 2.5", "Line 3:"),
    ("AB 4\nBC 5\nBA 6", "Line 3: A–B has two prices, 4 and 6."),
    ("AB 10000", "Line 1: “10000”"),
    ("AB -4", "Line 1: “-4”"),
    ("AB 1,200", "Line 1: “200”"),
    ("AA 3", "Line 1: A can't"),
    ("Leeds York 24", "Line 1: “Leeds York 24”"),
    ("A B C\nA - 3 5\nB 3 - 2\nC - 2 -", "Line 4: The two cells for A–C"),
    ("A B C\nA - 3\nB 3 - 2\nC 5 2 -", "Line 2: A's row has 2 cells"),
    ("A B C\nA - 3 5\nB 3 - 2", "C has no row"),
    ("", "There are no towns"),
  ] {
    enter(tab, text)
    tab.click("Change this map")
    expect text_of(tab, "dialog [role=alert]").contains(complaint) and tab.value(field) == text
  }

  tab.click("Cancel")
  expect prices(tab) == "4 5 6 7 8 9" and towns(tab) == "ABCD" and tab.value("Step") == "2"
  expect tab.is_disabled("Undo") and saved(tab) == before
}

test "a change keeps the old towns' spots, is saved, and is one step to undo" {
  set_time_limit(120s)
  tab = open_tab(square_map)
  tab.click("Go to the end")
  before = saved(tab)
  type_map(tab, square_list.replace("A-B 4", "A-B 8").replace("B-D 9", "D-E 1"), "Change this map")
  expect saved(tab).contains("_A300x100_B700x100_C700x500_D300x500_E")
  expect text_of(tab, ".caption h2") == "The 5 towns are joined by 4 links, for a total of 19"

  second = open_tab("/")
  expect towns(second) == "ABCDE" and prices(second) == "8 5 6 7 8 1"
  tab.click("Undo")
  expect saved(tab) == before and text_of(tab, ".caption h2").ends_with("a total of 15")
}

test "an unfinished run starts again for a new price, but not for a lone town" {
  tab = open_tab(square_map)
  tab.type("Step", "2")
  type_map(tab, square_list + "\nZ", "Change this map")
  expect towns(tab) == "ABCDZ" and tab.value("Step") == "2"
  type_map(tab, square_list.replace("9", "10"), "Change this map")
  expect towns(tab) == "ABCD" and tab.value("Step") == "0"
}

test "the text isn't lost when another tab's map turns out to be newer" {
  tab = open_tab(square_map)
  tab.store(:unsent, "network", `"v1_A100x100_B400x100_AB30"`, is_heard: false)
  type_map(tab, "XY 1", "Change this map")
  expect towns(tab) == "AB" and tab.value(field) == "XY 1"
  tab.click("Change this map")
  expect towns(tab) == "XY"
}

test "the box works by keyboard, and its keys aren't the map's" {
  tab = open_tab(square_map)
  tab.press_in("Type the map", "enter")
  expect tab.is_focused(field)
  for key in ["ctrl+z", "tab", "t"] { tab.press(key) }
  expect tab.is_focused("Cancel") and tab.value(field) == square_list
  tab.press("escape")
  expect tab.is_focused("Type the map") and towns(tab) == "ABCD"
  for key in ["enter", "ctrl+a", "p", "t", "7", "shift+tab", "enter"] { tab.press(key) }
  expect towns(tab) == "PT" and prices(tab) == "7"
}
