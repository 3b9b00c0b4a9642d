import test_tabs { css, open_blank_tab, open_tab }
import ../page_helpers {
  choose_link, choose_method, copied_working, open_map, prices, saved_text, slide_price, square_map,
  text_of, ticked_square_map, towns,
}

with test_tabs

const shared_pair = "/?map=v1_A100x100_B400x100_AB30"

test "the map outlasts a reload, and one that can't be read gives way to the first example" {
  tab = open_tab(shared_pair)
  choose_link(tab, "A–B")
  tab.type(css("#price"), "8")
  tab.reload()
  expect prices(tab) == "8" and tab.address() == "/"

  tab.store(:unsent, "network", `"v1_AB3"`)
  tab.reload()
  expect towns(tab) == "ABCDEFGHIJKL"
}

test "another tab's change shows here, and Undo can't erase it" {
  (one, other) = (open_tab("/"), open_tab("/"))
  open_map(one, "Five towns")
  open_map(other, "Every price the same")
  expect towns(one) == "ABCDEFG" and one.is_disabled("Undo")
}

test "drawing goes on when the storage is full" {
  tab = open_tab("/")
  tab.set_storage_full(true)
  open_map(tab, "Five towns")
  expect towns(tab) == "ABCDE"
}

test "a copied address opens the same map for a friend" {
  tab = open_tab("/")
  open_map(tab, "Five towns")
  tab.click("Share")
  address = tab.copied() else panic("nothing was copied")
  query = address.cut('?').1 else panic("the address has no map")
  expect prices(open_tab("/?{query}", browser: "friend")) == "4 5 1 7 9 2"
}

test "a shared map asks before it replaces a saved one" {
  tab = open_tab("/")
  open_map(tab, "Five towns")
  tab.visit(shared_pair)
  tab.click("Keep mine")
  expect towns(tab) == "ABCDE"
  tab.visit("/?map=nonsense")
  expect tab.is_visible("The map in that address couldn't be read.") and towns(tab) == "ABCDE"
  tab.visit(shared_pair)
  tab.click("Open")
  expect towns(tab) == "AB"
}

// A test can't kill its browser, but this is the one area that Stet brings back afterward.
test "the map is kept where it outlasts a crash" {
  tab = open_tab(shared_pair)
  expect tab.stored(:unsent, "network") == `"v1_A100x100_B400x100_AB30"`
}

test "a map that an earlier version saved still opens, and changes to it are kept" {
  tab = open_blank_tab()
  tab.store(:local, "network", `"v1_A100x100_B400x100_AB30"`)
  tab.visit("/")
  tab.press("t")
  tab.reload()
  expect towns(tab) == "ABC" and prices(tab) == "30"
}

test "a saved map that can't be read is set aside before it's saved over" {
  newer = `"v2_A100x100_B400x100_AB30"`
  tab = open_tab("/")
  tab.store(:unsent, "network", newer)
  tab.reload()
  tab.press("t")
  expect tab.stored(:unsent, "network.unread") == newer
}

test "the map on show stays if the saved one is damaged or cleared" {
  tab = open_tab(shared_pair)
  tab.store(:unsent, "network", each(some(`"v1_AB3"`), none))
  expect towns(tab) == "AB"
  tab.press("t")
  tab.reload()
  expect towns(tab) == "ABC"
}

test "a tab that was asleep doesn't save its old map over a newer one" {
  newer = `"v1_A100x100_B400x100_AB30"`
  tab = open_tab("/")
  tab.store(:unsent, "network", newer, is_heard: false)
  tab.press("t")
  expect saved_text(tab) == newer and towns(tab) == "AB"
  expect tab.is_visible("The map was changed in another tab, so here it is as it now stands.")
}

test "the working is the whole run at the real prices, whichever step is showing" {
  expected = """
    Kruskal's method
    1. Accept A–B at 4 (divide around A)
    2. Accept B–C at 5 (divide around C)
    3. Accept C–D at 6 (divide around D)
    4. Reject A–D at 7 (loop A–B–C–D–A)
    5. Reject A–C at 8 (loop A–B–C–A)
    6. Reject B–D at 9 (loop B–C–D–B)
    7. The 4 towns are joined by 3 links, for a total of 15
    Accepted in order: A–B, B–C, C–D
    """

  tab = open_tab(square_map)
  if each(false, true) {
    tab.type("Step", "2")
    expect copied_working(tab) == expected and tab.value("Step") == "2"
  } else {
    tab.click("Go to the end")
    slide_price(tab, "A–B", 8)
    tab.press_in("Copy the working", "enter")
    expect tab.copied() == expected and tab.is_visible("Trying 8 in place of 4")
  }
}

test "the working has the page's own steps, from Prim's chosen start" {
  set_time_limit(120s)
  tab = open_tab("/?map=v1_A100x100_B300x100_C500x100_D500x400_E300x400_DE2_AB4_CE9_CD3")
  tab.press_in("Town D", "enter")
  tab.click("Start Prim's method here")
  method = each("Kruskal", "Prim", "Borůvka")
  choose_method(tab, method)
  working = copied_working(tab)
  lines = working.lines()
  expect lines[0] == "{method}'s method"
  for step in 1..lines.size - 1 {
    tab.type("Step", "{step}")
    (headline, reason) = lines[step].trim_suffix(")").cut_text(" (")
    expect headline == "{step}. {text_of(tab, ".caption h2")}"
    if reason is some(words) { expect text_of(tab, ".caption p").contains(words) }
  }

  expect tab.is_disabled("Step forward")
}

test "there's no working to copy on a map without links" {
  expect open_tab(each("/?map=v1", "/?map=v1_A100x100_B400x100")).is_disabled("Copy the working")
}

test "a shared map asks only if it differs from the saved one, as it does by a tick" {
  tab = open_tab(square_map)
  tab.visit(square_map)
  expect not tab.is_visible("Open the shared map?")
  expect tab.is_disabled("Undo") and tab.address() == "/"

  tab.visit(ticked_square_map)
  expect tab.is_visible("Open the shared map?")
  tab.click("Open")
  expect prices(tab) == "4 5 6 7 8 9★"
  tab.click("Undo")
  expect prices(tab) == "4 5 6 7 8 9"
}
