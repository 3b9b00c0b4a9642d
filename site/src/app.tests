import test_tabs { css, open_tab, wait }
import ./drawing/map_helpers { in_rows }
import ./page_helpers {
  address_of, choose_link, copied_working, has_total, open_finished, text_of, type_map,
}
import ./rules/helpers { all_linked }
import ./rules/links { Link }
import ./rules/network { Spot }

with test_tabs

test "the page fits a phone, with a link selected" {
  tab = open_tab("/")
  tab.resize(360, 740)
  tab.click("Go to the end")
  tab.tap("Link E–G at 30, rejected")
  expect tab.is_visible("Try another price") and not tab.overflows_horizontally(css("html"))
}

test "the largest network opens and finishes" {
  set_time_limit(120s)
  offered = all_linked(26, 0).map(link => Link { ..link, price: (link.b - link.a) * 100 })
  drawn = in_rows(offered, 7, Spot { x: 100, y: 90 }, (130, 140))
  tab = open_finished(address_of(drawn))
  expect has_total(tab, 2500)
}

test "nothing that's clicked or typed makes the page panic" {
  set_time_limit(120s)
  tab = open_tab("/?map=v1_A170x170_B230x450_C480x280_D790x140_AB4_AC4_BC1")
  tab.run_random_steps(80)
}

test "README.md's worked example is as the page shows it" {
  set_time_limit(120s)
  tab = open_tab("/")
  type_map(tab, "A-B 4, B-C 5, C-D 6, A-D 7, A-C 8", "Open as a new map")
  tab.click("Play")
  wait(10s)
  expect text_of(tab, ".caption h2") == "The 4 towns are joined by 3 links, for a total of 15"
  expect has_total(tab, 15)
  expect copied_working(tab) == """
    Kruskal's method
    1. Accept A–B at 4 (divide around A)
    2. Accept B–C at 5 (divide around C)
    3. Accept C–D at 6 (divide around D)
    4. Reject A–D at 7 (loop A–B–C–D–A)
    5. Reject A–C at 8 (loop A–B–C–A)
    6. The 4 towns are joined by 3 links, for a total of 15
    Accepted in order: A–B, B–C, C–D
    """

  choose_link(tab, "A–B")
  expect text_of(tab, ".caption h2") == "A–B stays accepted up to 7"
  expect text_of(tab, ".explanation p")
    == "Its price can rise by 3, and no fall would matter. At 8, A–D at 7 would take its place."

  tab.type("Try another price", "8")
  expect tab.is_visible("Link A–D at 7, accepted") and has_total(tab, 18)
  tab.click("Put it back")
  expect has_total(tab, 15)
}
