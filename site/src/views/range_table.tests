import test_tabs { css }
import ../page_helpers {
  choose_link, has_total, open_finished, open_touch_screen, open_window, square_map, text_of,
  widths,
}

with test_tabs

test "the finished run lists each link's range, and a row selects its link" {
  tab = open_finished("/")
  rows = tab.texts(css("tbody td")).filter(cell => not cell.is_empty()).join(" ")
  expect rows.starts_with("D–E 7 accepted up to 24 J–L 8 accepted up to 27 A–C 9 accepted up to 14")
  expect rows.contains("B–C 14 rejected down to 12")
  expect not tab.overflows_horizontally(css(".ranges"))

  tab.click("J–L")
  expect text_of(tab, ".caption h2") == "J–L stays accepted up to 27"
}

test "a touch screen shows each verdict and range in full" {
  set_time_limit(120s)
  (width, height) = each((360, 740), (390, 800), (1024, 768), (915, 412), (920, 560))
  address = "/?map=v1_A300x100_B700x100_C700x500_AB8888m_BC8889_AC9000"
  tab = open_touch_screen(address, width, height)
  tab.tap("Go to the end")
  expect tab.texts(css("tbody td")).join(" ")
    == "A–B★ 8888 accepted any B–C 8889 accepted up to 8999 A–C 9000 rejected down to 8890"
  expect not tab.overflows_horizontally(css(".ranges, .ranges td"))
}

test "the widest name, price, verdict and ranges are whole at any width" {
  set_time_limit(120s)
  address = "/?map=v1_M300x100_Q700x100_W700x500_MW8888m_QW8889_MQ9000"
  tab = open_window(address, 1280, 800, each(false, true))
  tab.click("Go to the end")
  for width in widths {
    tab.resize(width, 360)
    expect not tab.overflows_horizontally(css("html, .ranges, .ranges :is(th, td), .subtotal"))
  }
}

test "the table and the slider give a range that has a limit, or none on either side" {
  tab = open_finished("/?map=v1_A300x100_B700x100_C700x500_D300x500_AB0_AC0_BC5_CD6")
  expect has_total(tab, 6)
  expect tab.texts(css("tbody td")).join(" ")
    == "A–B 0 accepted up to 5 A–C 0 accepted up to 5 B–C 5 rejected any C–D 6 accepted any"
  for (name, zones) in [
    ("A–B", "accepted to 5 | rejected from 6"),
    ("B–C", "rejected from 0"),
    ("C–D", "always accepted"),
  ] {
    choose_link(tab, name)
    expect tab.texts(css(".zones small")).filter(it => not it.is_empty()).join(" | ") == zones
  }
}

test "a heading sorts the rows, by name either way or by verdict" {
  tab = open_finished(square_map)
  for (heading, names) in [
    ("Link", "A–B | A–C | A–D | B–C | B–D | C–D"),
    ("Link", "C–D | B–D | B–C | A–D | A–C | A–B"),
    ("Stays", "A–B | B–C | C–D | A–D | A–C | B–D"),
  ] {
    tab.click(heading)
    expect text_of(tab, ".row-link") == names
  }
}
