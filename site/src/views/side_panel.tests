import test_tabs { css, open_tab }
import ../page_helpers { choose_method, text_of }

with test_tabs

test "Kruskal's list is sorted, and has the verdicts so far" {
  tab = open_tab("/")
  tab.type("Step", "6")
  expect tab.texts(css("#sorted b")).join(" ")
    == "7 8 9 11 12 14 15 16 18 19 20 21 22 23 24 25 26 27 28 29 30"
  expect text_of(tab, "#sorted .accepted .name") == "D–E | J–L | A–C | F–G | A–B"
  expect text_of(tab, "#sorted .rejected .name") == "B–C"
  expect text_of(tab, "#sorted .current small") == "rejected"
}

test "Prim's queue shows what's new, and what has come to have both ends in the tree" {
  tab = open_tab("/")
  choose_method(tab, "Prim")
  expect tab.is_visible("The queue is empty.")
  tab.type("Step", "3")
  expect text_of(tab, ".taken .name") == "A–B"
  expect text_of(tab, "#queue .name") == "B–C | C–D | A–D | B–F | C–E | C–F"
  expect text_of(tab, "#queue li:nth-child(1) small") == "both ends in"
  expect text_of(tab, "#queue li:nth-child(2) small") == ""
  expect text_of(tab, "#queue li:nth-child(4) small") == "new"
}

test "Borůvka's groups show their picks until those are accepted" {
  tab = open_tab("/")
  choose_method(tab, "Borůvka")
  tab.type("Step", "13")
  expect text_of(tab, ".caption h2") == "Round 2: 4 groups each pick their cheapest link out"
  expect text_of(tab, ".members").replace(" ", "") == "ABC|DE|FGHI|JKL"
  expect text_of(tab, ".choice") == "C–D at 18 | C–D at 18 | I–K at 22 | I–K at 22"
  expect tab.count(css(".pick")) == 4

  tab.click("Step forward")
  expect text_of(tab, ".members").replace(" ", "") == "ABCDE|FGHI|JKL"
  expect text_of(tab, ".choice") == "I–K at 22 | I–K at 22"
  expect tab.count(css(".pick[transform^='translate(690 285) rotate(-34)']")) == 1
}

test "a pick's arrow starts at the group that made it" {
  tab = open_tab("/")
  choose_method(tab, "Borůvka")
  tab.click("Step forward")

  // B picks A–B, but A picks A–C.
  expect tab.count(css(".pick[transform='translate(290 115) rotate(149)']")) == 1
  expect tab.count(css(".pick[transform^='translate(130 210)']")) == 1
}

test "a pick's arrow, and a tab's small map, follow a link that bends" {
  tab = open_tab("/?map=v1_A200x150_B400x150_C600x150_AC3")
  choose_method(tab, "Borůvka")
  tab.click("Step forward")
  expect tab.count(css(".pick[transform='translate(200 150) rotate(24)']")) == 1
  expect tab.count(css(".pick[transform='translate(600 150) rotate(156)']")) == 1
  tab.click("Step forward")
  expect tab.attribute(css("#built-prim"), "d") == tab.attribute(css("#map > .road .line"), "d")
}

test "a pick's arrow stops short of a price that has moved off the middle" {
  tab = open_tab("/?map=v1_A200x300_B600x300_C400x100_D400x500_AB1_CD2")
  choose_method(tab, "Borůvka")
  tab.click("Step forward")
  expect tab.attribute("Link A–B at 1, undecided", "transform") == "translate(360 300)"
  price = tab.bounding_box("Link A–B at 1, undecided")
  expect tab.bounding_boxes(css(".pick")).all(arrow => not arrow.overlaps(price))
}
