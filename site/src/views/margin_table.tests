import test_tabs { css, open_tab }
import ../page_helpers { text_of }

test "the finished run lists each link's margin, and a row selects its link" with test_tabs {
  tab = open_tab("/")
  tab.click("Go to the end")
  rows = tab.texts(css("tbody td")).filter(cell => not cell.is_empty()).join(" ")
  expect rows.starts_with("D–E 7 accepted up to 24 J–L 8 accepted up to 27 A–C 9 accepted up to 14")
  expect rows.contains("B–C 14 rejected down to 12")
  expect not tab.overflows_horizontally(css(".margins"))

  tab.click("J–L")
  expect text_of(tab, ".caption h2") == "J–L stays accepted up to 27"
}
