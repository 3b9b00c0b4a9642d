import test_tabs { css, open_tab }

with test_tabs

test "the toolbar leaves the hint in view in a short window" {
  tab = open_tab("/")
  tab.resize(920, 600)
  expect not tab.bounding_box(css(".toolbar")).overlaps(tab.bounding_box(css(".hint")))
}
