import test_tabs { css, open_tab }
import ./drawing/map_helpers { in_rows }
import ./page_helpers { address_of, has_total, open_finished }
import ./rules/helpers { all_linked }
import ./rules/links { Link }
import ./rules/network { Spot }

with test_tabs

test "the page fits a phone, with a link selected" {
  tab = open_tab("/")
  tab.resize(360, 740)
  tab.click("Go to the end")
  tab.tap("Link E–G at 30, rejected")
  expect tab.is_visible("Try another price") and not tab.overflows_horizontally(css("html"))
}

test "the largest network opens and finishes" {
  set_time_limit(120s)
  offered = all_linked(26, 0).map(link => Link { ..link, price: (link.b - link.a) * 100 })
  drawn = in_rows(offered, 7, Spot { x: 100, y: 90 }, (130, 140))
  tab = open_finished(address_of(drawn))
  expect has_total(tab, 2500)
}

test "nothing that's clicked or typed makes the page panic" {
  set_time_limit(120s)
  tab = open_tab("/?map=v1_A170x170_B230x450_C480x280_D790x140_AB4_AC4_BC1")
  tab.run_random_steps(80)
}
