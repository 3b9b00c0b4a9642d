import test_tabs { css, open_tab }
import ../page_helpers { click_at, prices, text_of, towns }

with test_tabs

test "an accepted link shows its divide, and the dearer links that cross it" {
  tab = open_tab("/")
  tab.type("Step", "9")
  expect prices(tab, ".as-subject.accepted") == "18"
  expect towns(tab, ".inside") == "DE"
  expect prices(tab, ".as-crossing") == "21 25 30"
  expect text_of(tab, ".caption h2") == "Accept C–D at 18"
  expect text_of(tab, ".exhibit") == "C–D 18 | A–D 21 | C–E 25 | E–G 30"
  expect prices(tab, ".accepted") == "12 9 18 7 11 16 8 15" and prices(tab, ".rejected") == "14"
  expect tab.count(css(".border")) == 1 and tab.count(css(".loop")) == 0
}

test "a rejected link shows the loop that it would close" {
  tab = open_tab("/")
  tab.type("Step", "6")
  expect prices(tab, ".as-subject.rejected") == "14"
  expect towns(tab, ".looping") == "ABC" and prices(tab, ".as-looping") == "12 9"
  expect text_of(tab, ".caption h2") == "Reject B–C at 14"
  expect text_of(tab, ".exhibit") == "A–C 9 | A–B 12 | B–C 14"
  expect tab.attribute(css(".loop"), "d") == "M290.0,115.0 130.0,210.0 280.0,305.0Z"
  expect tab.count(css(".border")) == 0
}

test "the hatching is on the divide's side, and a link is drawn from town to town" {
  tab = open_tab("/")
  tab.type("Step", "9")
  hatched = tab.bounding_box(css(".hatched"))
  expect hatched.overlaps(tab.bounding_box("Town D"))
  expect not hatched.overlaps(tab.bounding_box("Town K"))
  expect tab.attribute(css(".raised .as-subject .line"), "d") == "M280.0,305.0 140.0,420.0"
}

test "a link that crosses another piece still shows a border, right round its divide" {
  tab = open_tab("/?map=v1_E800x100_F800x500_G700x300_H950x300_EF2_GH2")
  tab.type("Step", "1")
  line = tab.bounding_box(css(".border"))
  expect line.overlaps(tab.bounding_box("Town E")) and not line.overlaps(tab.bounding_box("Town F"))
}

test "three towns in a row still show a loop" {
  tab = open_tab("/?map=v1_A200x150_B400x150_C600x150_AB5_BC9_AC3")
  tab.type("Step", "3")
  expect text_of(tab, ".caption h2") == "Reject B–C at 9"
  expect tab.bounding_box(css(".loop")).height > tab.bounding_box("Town B").height

  // This is on B–C, which mustn't be hidden under A–C.
  click_at(tab, (450, 150))
  expect text_of(tab, ".caption h2") == "B–C at 9 was rejected at step 3"
}
