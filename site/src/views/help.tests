import test_tabs { open_tab }

with test_tabs

test "the help lists the keys, and says how to keep a tried price and tick a link" {
  tab = open_tab("/")
  tab.click("Help")
  expect tab.is_visible("Build a town") and tab.is_visible("Keep this price")
  expect tab.is_visible("Must be built") and tab.is_visible("B-D 9*")
  tab.click("Close")
  expect not tab.is_visible("Build a town")
}
