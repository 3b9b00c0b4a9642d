// What ticking a link does. Its star is tested in ../views/star.tests.
import test_tabs { BrowserTab, css, open_tab }
import ../page_helpers {
  choose_link, choose_method, copied_working, has_total, open_finished, prices, square_map, text_of,
  tick_box, ticked_square_map,
}

with test_tabs

fn tick(tab: BrowserTab, name: Str) {
  choose_link(tab, name)
  tab.click(tick_box)
}

test "a finished run follows a tick, which is one step to undo" {
  set_time_limit(120s)
  tab = open_finished(square_map)
  tick(tab, "B–D")
  expect tab.is_checked(tick_box) and has_total(tab, 18)
  tab.click("Deselect")
  expect text_of(tab, ".caption p")
    .starts_with("It's the cheapest with the links that must be built.")
  expect copied_working(tab) == """
    Kruskal's method
    1. Accept B–D at 9 (must be built)
    2. Accept A–B at 4 (divide around A)
    3. Accept B–C at 5 (divide around C)
    4. Reject C–D at 6 (loop C–B–D–C)
    5. Reject A–D at 7 (loop A–B–D–A)
    6. Reject A–C at 8 (loop A–B–C–A)
    7. The 4 towns are joined by 3 links, for a total of 18
    Accepted in order: B–D, A–B, B–C
    """

  tab.click("Undo")
  expect has_total(tab, 15) and prices(tab) == "4 5 6 7 8 9"
}

test "a tick in the middle of a run starts it again, and every method follows it" {
  set_time_limit(120s)
  tab = open_tab(square_map)
  tab.type("Step", "2")
  tick(tab, "B–D")
  expect tab.value("Step") == "0"
  choose_method(tab, "Prim")
  expect copied_working(tab).ends_with("\nAccepted in order: A–B, B–D, B–C")
  choose_method(tab, "Borůvka")
  rounds = copied_working(tab)
  expect rounds.contains("Round 1") and not rounds.contains("Round 2")
  expect rounds.ends_with("\nAccepted in order: B–D, A–B, B–C")
}

test "no other link's range counts on replacing a ticked one" {
  set_time_limit(120s)
  tab = open_finished(ticked_square_map)
  for (name, range) in [
    ("B–D", "accepted at any price"),
    ("A–B", "accepted up to 7"),
    ("B–C", "accepted up to 6"),
    ("A–D", "rejected down to 4"),
    ("A–C", "rejected down to 6"),
    ("C–D", "rejected down to 5"),
  ] {
    choose_link(tab, name)
    expect text_of(tab, ".caption h2") == "{name} stays {range}"
  }

  expect text_of(tab, ".explanation p").ends_with("At 4, it would replace B–C at 5.")
  tab.type("Try another price", "0")
  expect prices(tab, ".accepted") == "4 0 9★" and has_total(tab, 13)
  tab.click("Put it back")
  expect has_total(tab, 18)
}

test "a tick outlasts a new price, and is saved and shared" {
  set_time_limit(120s)
  tab = open_finished(square_map)
  tick(tab, "B–D")
  tab.type("Try another price", "12")
  expect tab.is_checked(tick_box) and has_total(tab, 21)
  tab.click("Keep this price")
  tab.type(css("#price"), "20")
  expect tab.is_checked(tick_box) and has_total(tab, 29)

  tab.click("Share")
  query = tab.copied()?.cut('?').1 else panic("no map was copied")
  tab.reload()
  for other in [tab, open_tab("/"), open_tab("/?{query}", browser: "friend")] {
    other.click("Go to the end")
    expect prices(other, ".accepted") == "4 5 20★" and has_total(other, 29)
  }
}

test "a tick is a step of its own between two typed prices, and another tab hears of it" {
  set_time_limit(120s)
  (tab, other) = (open_tab(square_map), open_tab("/"))
  choose_link(tab, "B–D")
  tab.type(css("#price"), "3")
  tab.click(tick_box)
  expect prices(other) == "4 5 6 7 8 3★"
  tab.type(css("#price"), "2")
  for price in ["3★", "3", "9"] {
    tab.click("Undo")
    expect prices(tab) == "4 5 6 7 8 {price}"
  }
}

test "ticks that make a loop are all kept, but one link is rejected, and the page says why" {
  set_time_limit(120s)
  tab = open_finished(square_map)
  for name in ["A–B", "B–C", "A–C"] { tick(tab, name) }
  expect prices(tab, ".accepted") == "4★ 5★ 6" and has_total(tab, 15) and tab.is_checked(tick_box)
  expect text_of(tab, ".explanation p").starts_with("It's on a loop of ticked links")
  expect text_of(tab, ".exhibit") == "A–B 4★ | B–C 5★ | A–C 8★"
  tab.click("Deselect")
  expect text_of(tab, ".caption p").contains("the total leaves out A–C.")

  tick(tab, "A–B")
  expect prices(tab, ".accepted") == "5★ 6 8★" and has_total(tab, 19)
}

test "the tick box works by keyboard, and keeps the focus" {
  tab = open_finished(square_map)
  tab.press_in("Link B–D at 9, rejected", "enter")
  tab.press_in(css("#price"), "tab")
  for total in [18, 15] {
    tab.press("space")
    expect tab.is_focused(tick_box) and has_total(tab, total)
  }

  tab.press("ctrl+z")
  expect has_total(tab, 18)
}

test "the tick box works on a phone" {
  tab = open_tab(square_map)
  tab.resize(360, 740)
  tab.click("Go to the end")
  tab.tap("Link B–D at 9, rejected")
  tab.tap(css(".tick"))
  expect has_total(tab, 18) and not tab.overflows_horizontally(css("html"))
  expect tab.bounding_box(css(".tick")).height >= 44.0
}
