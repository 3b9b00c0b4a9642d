import test_tabs { css, open_tab }
import ../page_helpers { choose_method, has_total, open_map, prices, text_of, towns }

with test_tabs

test "separate islands get a tree each, by every method" {
  tab = open_tab("/")
  open_map(tab, "Separate islands")
  tab.click("Go to the end")
  expect text_of(tab, ".caption h2") == "4 trees with 8 links, for a total of 60"
  expect has_total(tab, 60)
  expect tab.count(css(".territory.grouped")) == 11 and tab.count(css("td", text: "any")) == 1
}

test "equal prices give every method the same tree" {
  tab = open_tab("/")
  open_map(tab, "Every price the same")
  tab.click("Go to the end")
  for title in ["Prim", "Borůvka", "Kruskal"] {
    choose_method(tab, title)
    expect tab.count(css(".tag.accepted")) == 6
    for name in ["A–B", "A–C", "A–D", "B–E", "C–F", "D–G"] {
      expect tab.is_visible("Link {name} at 5, accepted")
    }
  }
}

test "a blank map says what to do, even if it's opened during a run and played" {
  tab = open_tab("/")
  tab.click("Play")
  open_map(tab, "Blank")
  for title in ["Prim", "Borůvka", "Kruskal"] {
    choose_method(tab, title)
    tab.click(css(".play"))
    expect text_of(tab, ".caption h2") == "Nothing but open sea"
  }

  tab.click("Undo")
  expect towns(tab) == "ABCDEFGHIJKL"
}

test "each random map is different" {
  tab = open_tab("/")
  open_map(tab, "Random")
  first = prices(tab)
  open_map(tab, "Random")
  expect prices(tab) != first and towns(tab).size == 16
}
