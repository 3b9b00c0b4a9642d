import test_tabs { open_tab }
import ../page_helpers {
  map_box_field, open_map, pair_map, prices, square_map, ticked_square_map, towns, type_map,
}

with test_tabs

test "a look at an example doesn't cost a student their drawing" {
  tab = open_tab("/?map=v1_A100x100_B400x100_AB30")
  tab.press("t")
  open_map(tab, "Five towns")
  tab.reload()
  expect towns(tab) == "ABC"
}

test "every new map asks before it replaces a drawing, and does as it's told" {
  set_time_limit(120s)
  tab = open_tab("/")
  for title in ["Blank", "Random"] + Example.all.map(example => example.title) {
    tab.press("t")
    drawn = (towns(tab), prices(tab))
    open_map(tab, title)
    tab.click("Keep mine")
    tab.reload()
    expect (towns(tab), prices(tab)) == drawn

    open_map(tab, title)
    tab.click("Open")
    expect (towns(tab), prices(tab)) != drawn
  }
}

test "a typed map asks first, keeps the text if declined, and is the student's own" {
  set_time_limit(120s)
  tab = open_tab(square_map)
  tab.click("Erase")
  tab.click("Go to the end")
  type_map(tab, "xy1, yz2", "Open as a new map")
  if each(false, true) { tab.click("Keep mine") } else { tab.press("escape") }
  expect tab.value(map_box_field) == "xy1, yz2" and towns(tab) == "ABCD"
  expect tab.is_focused("Open as a new map")

  tab.press("enter")
  tab.click("Open")
  expect towns(tab) == "XYZ" and tab.value("Step") == "0" and tab.is_focused("Type the map")
  expect tab.attribute("Draw", "aria-pressed") == "true"

  open_map(tab, "Five towns")
  tab.click("Keep mine")
  tab.click("Undo")
  expect prices(tab) == "4 5 6 7 8 9"
}

test "a shared map asks before it replaces a saved one" {
  tab = open_tab("/")
  open_map(tab, "Five towns")
  tab.visit(pair_map)
  tab.click("Keep mine")
  expect towns(tab) == "ABCDE"
  tab.visit("/?map=nonsense")
  expect tab.is_visible("The map in that address couldn't be read.") and towns(tab) == "ABCDE"
  tab.visit(pair_map)
  tab.click("Open")
  expect towns(tab) == "AB"
}

test "a shared map asks only if it differs from the saved one, as it does by a tick" {
  tab = open_tab(square_map)
  tab.visit(square_map)
  expect not tab.is_visible("Open the shared map?")
  expect tab.is_disabled("Undo") and tab.address() == "/"

  tab.visit(ticked_square_map)
  expect tab.is_visible("Open the shared map?")
  tab.click("Open")
  expect prices(tab) == "4 5 6 7 8 9★"
  tab.click("Undo")
  expect prices(tab) == "4 5 6 7 8 9"
}

test "a key doesn't choose a tool while the page asks about a shared map" {
  tab = open_tab(square_map)
  tab.visit(pair_map)
  tab.press("e")
  tab.click(each("Open", "Keep mine"))
  expect tab.attribute("Draw", "aria-pressed") == "true"
}
