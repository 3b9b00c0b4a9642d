import test_tabs { css, open_tab }
import ../page_helpers {
  choose_link, choose_method, prices, square_map, text_of, ticked_square_map, towns,
}

with test_tabs

test "a ticked link has a star on the map, in the sorted list, on a loop and in the table" {
  tab = open_tab(ticked_square_map)
  expect prices(tab) == "4 5 6 7 8 9★" and tab.is_visible("Link B–D at 9, must be built, undecided")
  expect text_of(tab, "#sorted .name") == "B–D★ | A–B | B–C | C–D | A–D | A–C"
  expect text_of(tab, ".side-panel hgroup p")
    .starts_with("Links that must be built (★) come first.")
  expect text_of(tab, ".legend").contains("★ Must be built")
  tab.type("Step", "4")
  expect text_of(tab, ".exhibit") == "B–D 9★ | B–C 5 | C–D 6"
  tab.click("Go to the end")
  expect text_of(tab, ".row-link") == "A–B | B–C | C–D | A–D | A–C | B–D★"
}

test "Prim's queue and Borůvka's groups have the star too" {
  tab = open_tab(ticked_square_map)
  choose_method(tab, "Prim")
  tab.type("Step", "2")
  expect text_of(tab, ".caption h2") == "Accept A–B at 4"
  expect text_of(tab, "#queue .name") == "B–D★ | B–C | A–D | A–C"

  choose_method(tab, "Borůvka")
  tab.type("Step", "1")
  expect text_of(tab, ".choice").replace(" ", "") == "A–Bat4|B–Dat9★|B–Cat5|B–Dat9★"
  expect text_of(tab, ".side-panel hgroup p").contains("a link out that must be built (★), or else")
}

test "a ticked link shows no divide at its step, on looking back or at the end" {
  tab = open_tab(ticked_square_map)
  tab.type("Step", "2")
  expect tab.count(css(".border")) == 1
  for step in ["1", "3", "7"] {
    tab.type("Step", step)
    if step != "1" { choose_link(tab, "B–D") }
    expect text_of(tab, ".caption p").starts_with("It must be built")
    expect prices(tab, ".as-subject.accepted") == "9★" and prices(tab, ".as-crossing") == ""
    expect tab.count(css(".border, .hatched, .exhibit")) == 0 and towns(tab, ".inside") == ""
  }
}

test "with nothing ticked, nothing speaks of links that must be built" {
  tab = open_tab(square_map)
  for method in ["Kruskal", "Prim", "Borůvka"] {
    choose_method(tab, method)
    expect not tab.screen().contains("be built") and not tab.screen().contains("★")
  }
}

test "a star fits on the tag of any price, and moves none" {
  address = "/?map=v1_A300x100_B700x100_C700x500_D300x500_AB4m_BC55m_AC8888m_BD999m"
  (ticked, plain) =
    (open_tab(address), open_tab(address.replace("m_", "_").trim_suffix("m"), browser: "plain"))
  tags = ticked.bounding_boxes(css(".tag rect"))
  expect prices(plain) == "4 55 8888 999" and plain.bounding_boxes(css(".tag rect")) == tags
  for at, words in ticked.bounding_boxes(css(".tag text")) { expect words.width < tags[at].width }
}
