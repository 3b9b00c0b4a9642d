import test_tabs { css, open_tab }
import ../page_helpers { choose_method, text_of }

with test_tabs

test "Kruskal's list is sorted, and has the verdicts so far" {
  tab = open_tab("/")
  tab.type("Step", "6")
  expect tab.texts(css("#sorted b")).join(" ")
    == "7 8 9 11 12 14 15 16 18 19 20 21 22 23 24 25 26 27 28 29 30"
  expect text_of(tab, "#sorted .accepted .name") == "D–E | J–L | A–C | F–G | A–B"
  expect text_of(tab, "#sorted .rejected .name") == "B–C"
  expect text_of(tab, "#sorted .current small") == "rejected"
}

test "Prim's queue shows what's new, and what has come to have both ends in the tree" {
  tab = open_tab("/")
  choose_method(tab, "Prim")
  expect tab.is_visible("The queue is empty.")
  tab.type("Step", "3")
  expect text_of(tab, ".taken .name") == "A–B"
  expect text_of(tab, "#queue .name") == "B–C | C–D | A–D | B–F | C–E | C–F"
  expect text_of(tab, "#queue li:nth-child(1) small") == "both ends in"
  expect text_of(tab, "#queue li:nth-child(2) small") == ""
  expect text_of(tab, "#queue li:nth-child(4) small") == "new"
}

test "Borůvka's groups show their picks until those are accepted" {
  tab = open_tab("/")
  choose_method(tab, "Borůvka")
  tab.type("Step", "13")
  expect text_of(tab, ".caption h2") == "Round 2: 4 groups each pick their cheapest link out"
  expect text_of(tab, ".members").replace(" ", "") == "ABC|DE|FGHI|JKL"
  expect text_of(tab, ".choice") == "C–D at 18 | C–D at 18 | I–K at 22 | I–K at 22"
  expect tab.count(css(".pick")) == 4

  tab.click("Step forward")
  expect text_of(tab, ".members").replace(" ", "") == "ABCDE|FGHI|JKL"
  expect text_of(tab, ".choice") == "I–K at 22 | I–K at 22"
  expect tab.count(css(".pick[transform^='translate(690 285) rotate(-34)']")) == 1
}
