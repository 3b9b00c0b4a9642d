import test_tabs { css, open_tab }
import ../page_helpers { choose_link, choose_method, prices, square_map, text_of, towns }

with test_tabs

test "towns can be linked without a pointer" {
  tab = open_tab("/")
  tab.press_in("Town C", "enter")
  tab.click("Link to…")
  expect not tab.is_visible("Link to A") and not tab.is_visible("Link to C")
  tab.click("Link to G")
  expect text_of(tab, ".caption h2") == "Link C–G at 25" and tab.is_focused(css("#price"))
}

test "a judged link shows its own step's divide or loop, and the run stays where it is" {
  set_time_limit(120s)
  tab = open_tab(square_map)
  tab.type("Step", "5")
  choose_link(tab, "B–C")
  expect text_of(tab, ".caption h2") == "B–C at 5 was accepted at step 2"
  expect text_of(tab, ".caption p").contains("the divide around C,")
  expect text_of(tab, ".exhibit") == "B–C 5 | C–D 6 | A–C 8"
  expect towns(tab, ".inside") == "C" and tab.count(css(".border")) == 1
  expect prices(tab, ".as-subject") == "5" and prices(tab, ".as-crossing") == "6 8"
  expect prices(tab, ".accepted") == "4 5 6" and prices(tab, ".rejected") == "7 8"
  expect tab.count(css(".loop")) == 0

  choose_link(tab, "A–D")
  expect text_of(tab, ".caption h2") == "A–D at 7 was rejected at step 4"
  expect text_of(tab, ".caption p").contains("the loop A–B–C–D–A.")
  expect towns(tab, ".looping") == "ABCD" and tab.count(css(".loop")) == 1
  expect prices(tab, ".accepted") == "4 5 6" and prices(tab, ".rejected") == "7 8"

  choose_link(tab, "B–D")
  expect text_of(tab, ".caption h2") == "Link B–D at 9" and text_of(tab, ".exhibit") == ""
  expect prices(tab, ".as-subject") == "8" and towns(tab, ".looping") == "ABC"
  expect prices(tab, ".accepted") == "4 5 6" and prices(tab, ".rejected") == "7 8"

  tab.click("Deselect")
  expect text_of(tab, ".caption h2") == "Reject A–C at 8" and tab.value("Step") == "5"
}

test "looking back uses the chosen method's step, and leaves the side panel alone" {
  (method, step, inside) = each(("Kruskal", 2, "C"), ("Prim", 3, "AB"), ("Borůvka", 3, "C"))
  tab = open_tab(square_map)
  choose_method(tab, method)
  tab.type("Step", "5")
  side = (text_of(tab, ".sidebar"), text_of(tab, ".entry.current"))
  choose_link(tab, "B–C")
  expect text_of(tab, ".caption h2") == "B–C at 5 was accepted at step {step}"
  expect towns(tab, ".inside") == inside
  expect (text_of(tab, ".sidebar"), text_of(tab, ".entry.current")) == side
}
