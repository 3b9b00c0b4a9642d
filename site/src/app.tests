import test_tabs { css, open_tab, wait }
import ./page_helpers { prices, text_of, towns }

with test_tabs

test "an accepted link shows its divide, and the dearer links that cross it" {
  tab = open_tab("/")
  tab.type("Step", "9")
  expect prices(tab, ".as-subject.accepted") == "18"
  expect towns(tab, ".inside") == "DE"
  expect prices(tab, ".as-crossing") == "21 25 30"
  expect text_of(tab, ".caption h2") == "Accept C–D at 18"
  expect text_of(tab, ".exhibit") == "C–D 18 | A–D 21 | C–E 25 | E–G 30"
  expect prices(tab, ".accepted") == "12 9 18 7 11 16 8 15" and prices(tab, ".rejected") == "14"
  expect tab.count(css(".border")) == 1 and tab.count(css(".loop")) == 0
}

test "a rejected link shows the loop that it would close" {
  tab = open_tab("/")
  tab.type("Step", "6")
  expect prices(tab, ".as-subject.rejected") == "14"
  expect towns(tab, ".looping") == "ABC" and prices(tab, ".as-looping") == "12 9"
  expect text_of(tab, ".caption h2") == "Reject B–C at 14"
  expect text_of(tab, ".exhibit") == "A–C 9 | A–B 12 | B–C 14"
  expect tab.attribute(css(".loop"), "d") == "M290.0,115.0 130.0,210.0 280.0,305.0Z"
  expect tab.count(css(".border")) == 0
}

test "playing can be paused, stops at the end, and starts again from the top" {
  tab = open_tab("/")
  expect tab.is_disabled("Step back")
  tab.click("Play")
  wait(2s)
  tab.click("Pause")
  wait(10s)
  expect text_of(tab, ".count") == "2 / 22"

  tab.type("Speed", "Fast")
  tab.click("Play")
  wait(11s)
  expect text_of(tab, ".count") == "22 / 22" and tab.is_disabled("Step forward")
  tab.click("Replay")
  expect prices(tab, ".accepted") == ""
}

test "stepping by hand stops the playing" {
  tab = open_tab("/")
  tab.click("Play")
  tab.click("Step forward")
  tab.click("Step back")
  wait(10s)
  expect prices(tab, ".accepted") == "7"
}
