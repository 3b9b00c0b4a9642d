import test_tabs { css, open_tab, wait }
import ../page_helpers { choose_link, choose_method, has_total, prices, text_of }

with test_tabs

test "playing can be paused, stops at the end, and starts again from the top" {
  set_time_limit(120s)
  tab = open_tab("/")
  expect tab.is_disabled("Step back")
  tab.click("Play")
  wait(2s)
  tab.click("Pause")
  wait(10s)
  expect text_of(tab, ".count") == "2 / 22"

  tab.type("Speed", "Fast")
  tab.click("Play")
  wait(11s)
  expect text_of(tab, ".count") == "22 / 22" and tab.is_disabled("Step forward")
  tab.click("Replay")
  expect prices(tab, ".accepted") == ""
}

test "stepping by hand stops the playing" {
  tab = open_tab("/")
  tab.click("Play")
  tab.click("Step forward")
  tab.click("Step back")
  wait(10s)
  expect prices(tab, ".accepted") == "7"
}

test "selecting a link pauses the run" {
  tab = open_tab("/")
  tab.click("Play")
  choose_link(tab, "A–B")
  wait(10s)
  expect text_of(tab, ".count") == "1 / 22"
  tab.click("Play")
  wait(2s)
  expect text_of(tab, ".caption h2") == "Accept A–C at 9"
}

test "the methods are compared link for link, and end on the same total" {
  tab = open_tab("/")
  tab.type("Step", "2")
  expect text_of(tab, ".subtotal") == "15 so far | 21 so far | 15 so far"
  expect tab.attribute(css("#built-prim"), "d")
    == "M130.0,210.0 280.0,305.0M130.0,210.0 290.0,115.0"

  choose_method(tab, "Prim")
  expect prices(tab, ".accepted") == "12 9"

  tab.click("Go to the end")
  for title in ["Borůvka", "Kruskal", "Prim"] {
    choose_method(tab, title)
    expect prices(tab, ".accepted") == "12 9 23 18 7 11 16 19 22 8 15"
    expect has_total(tab, 160)
    expect text_of(tab, ".caption h2") == "The 12 towns are joined by 11 links, for a total of 160"
  }
}
