// A selected link's range, in its caption and on its slider.
import test_tabs { css }
import ../page_helpers {
  choose_link, has_total, open_finished, prices, slide_price, text_of, towns,
}

with test_tabs

test "an accepted link holds to the price that the page gives, and no further" {
  tab = open_finished("/")
  choose_link(tab, "F–I")
  expect text_of(tab, ".caption h2") == "F–I stays accepted up to 20"
  expect text_of(tab, ".zones small") == "accepted to 20 | rejected from 21"
  expect towns(tab, ".inside") == "IJKL" and prices(tab, ".as-crossing") == "24 28 20 26"

  tab.type("Try another price", "20")
  expect prices(tab, ".as-subject.accepted") == "20"
  tab.type("Try another price", "21")
  expect prices(tab, ".as-subject.rejected") == "21"
  expect text_of(tab, ".zones small") == "accepted to 20 | rejected from 21"
  expect has_total(tab, 161)
}

test "a rejected link shows its loop, and the link that it could replace" {
  tab = open_finished("/")
  choose_link(tab, "E–G")
  expect text_of(tab, ".caption h2") == "E–G stays rejected down to 23"
  expect towns(tab, ".looping") == "ABCDEFG"
  tab.type(css("#price"), "22")
  expect prices(tab, ".rejected[data-link='B–F']") == "23"
  tab.click("Deselect")
  expect text_of(tab, ".caption h2").ends_with("for a total of 159")
}

test "the slider keeps its scale while it's dragged, and widens for a typed price" {
  tab = open_finished("/")
  slide_price(tab, "F–I", 30)
  expect tab.attribute("Try another price", "max") == "30"

  // The track changes color between 20 and 21.
  expect tab.attribute(css(".slider"), "style") is some(style) and style.contains("0.683")
  tab.type(css("#price"), "500")
  expect tab.value("Try another price") == "500"
}
