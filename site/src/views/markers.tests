import test_tabs { BoundingBox, BrowserTab, css, open_tab }
import ../drawing/map_helpers { in_rows, packed, scattered }
import ../page_helpers { address_of, choose_link, choose_method, click_at, square_map, text_of }
import ../rules/helpers { all_linked }
import ../rules/network { Spot }

with test_tabs

test "a long price between two close towns can be read in full" {
  tab = open_tab("/?map=v1_G600x400_H660x400_GH1234")
  price = tab.bounding_box("Link G–H at 1234, undecided")
  expect not price.overlaps(tab.bounding_box("Town G"))
    and not price.overlaps(tab.bounding_box("Town H"))
  expect tab.attribute(css(".tether"), "d") == "M630.0,400.0 630.0,360.0"
}

test "no town covers any of a price, on a desktop, a small laptop or a phone" {
  set_time_limit(120s)
  seed = each(0..2)
  tab = open_tab(address_of(each(scattered(seed), packed(seed))))
  for (width, height) in [(1280, 800), (1000, 700), (390, 800)] {
    tab.resize(width, height)
    towns = tab.bounding_boxes(css(".town circle"))
    for price in tab.bounding_boxes(css(".tag rect")) {
      for town in towns {
        (x, y) = (town.x + town.width / 2.0, town.y + town.height / 2.0)
        across = x - x.clamp(price.x, price.x + price.width)
        down = y - y.clamp(price.y, price.y + price.height)
        expect across.hypot(down) >= town.width / 2.0
      }
    }
  }
}

fn middle_of(box: BoundingBox) -> Point {
  Point { x: box.x + box.width / 2.0, y: box.y + box.height / 2.0 }
}

test "each diagonal of a square has its price on it, and clear of the other" {
  tab = open_tab(square_map)
  tab.resize(each(1280, 390), 800)
  corners = tab.bounding_boxes(css(".town circle")).map(middle_of)
  for own, name in ["A–C", "B–D"] {
    price = tab.bounding_box(css(".tag[data-link='{name}']"))
    at = middle_of(price)
    expect at.distance_to(at.nearest_between(corners[own], corners[own + 2])) < 1.0
    expect at.distance_to(at.nearest_between(corners[1 - own], corners[3 - own]))
      > price.width.hypot(price.height) / 2.0 + 4.0
  }
}

// Twelve towns in three rows, all linked, at prices from 100 up.
fn grid_map() -> Text {
  var offered = all_linked(12, 0).sorted_by(link => link.pair())
  for at in 0..offered.size { offered[at].price = 100 + at }
  address_of(in_rows(offered, 4, Spot { x: 200, y: 100 }, (200, 200)))
}

// Whatever comes later in the page is drawn on top.
fn is_drawn_last(tab: BrowserTab, upper: Str, among: Str) -> Bool {
  (top, all) = (tab.bounding_boxes(css(upper)), tab.bounding_boxes(css(among)))
  all[all.size - top.size..] == top
}

test "nothing is drawn over the link that's being judged, and a press on it selects it" {
  set_time_limit(120s)
  tab = open_tab(grid_map())
  tab.resize(each(1280, 390), 800)

  // These are on A–G, at its own price and where it goes over 113, 119 and 134.
  for spot in [(400, 200), (330, 165), (492, 246), (520, 260)] {
    tab.type("Step", "5")
    tab.type("Step", "6")
    expect text_of(tab, ".caption h2") == "Accept A–G at 105"
    expect is_drawn_last(tab, ".raised .as-subject", among: ".road, .price")
    expect tab.texts(css(".road, .price")).last() == "105"
    click_at(tab, spot)
    expect text_of(tab, ".caption h2") == "A–G at 105 was accepted at step 6"
  }
}

test "each method draws the verdict over its evidence, and that over the rest, in one Tab order" {
  set_time_limit(120s)
  tab = open_tab("/")
  choose_method(tab, each("Kruskal", "Prim", "Borůvka"))
  stops = text_of(tab, "#map [tabindex]")
  for step in 1..22 {
    tab.type("Step", "{step}")
    expect text_of(tab, "#map [tabindex]") == stops
    judged = tab.texts(css(".exhibit.as-subject b"))
    if judged.is_empty() { continue }

    evidence = tab.texts(css(".exhibit b"))
    expect tab.texts(css(".raised .price")).sorted() == evidence.sorted()
    expect tab.count(css(".raised .road")) == evidence.size
    expect is_drawn_last(tab, ".raised > g", among: ".road, .price")
    expect is_drawn_last(tab, ".raised .as-subject, .town", among: ".road, .price, .pick, .town")
    expect tab.texts(css(".road, .price")).last() == judged[0]
  }
}

test "a selected link goes over everything, even the one that's being judged, and keeps the focus" {
  tab = open_tab(grid_map())
  tab.type("Step", each("0", "6", "67"))
  tab.press_in(css(".tag[data-link='C–E']"), "enter")
  expect tab.texts(css(".road, .price")).last() == "122"
  expect is_drawn_last(tab, ".raised .selected, .raised .selected + .price", among: ".road, .price")
  tab.press("tab")
  expect tab.is_focused(css(".tag[data-link='C–F']"))
}

// A test can't read a line's width or a color, so the styles for these were checked in pictures.
test "looking back, a link that has since been accepted is both accepted and across the divide" {
  tab = open_tab(square_map)
  tab.type("Step", "5")
  choose_link(tab, "B–C")
  expect text_of(tab, ".raised .price.accepted.as-crossing") == "6"
  expect tab.attribute(css(".raised .accepted.as-crossing .line"), "d")
    == "M700.0,500.0 300.0,500.0"
}

expect arrow_outline(30.0) == "M0,-3.5 H30 v-7 l19,10.5 l-19,10.5 v-7 H0 Z"

test "a pick's arrow starts at the group that made it" {
  tab = open_tab("/")
  choose_method(tab, "Borůvka")
  tab.click("Step forward")

  // B picks A–B, but A picks A–C.
  expect tab.count(css(".pick[transform='translate(290 115) rotate(149)']")) == 1
  expect tab.count(css(".pick[transform^='translate(130 210)']")) == 1
}

test "a pick's arrow, and a tab's small map, follow a link that bends" {
  tab = open_tab("/?map=v1_A200x150_B400x150_C600x150_AC3")
  choose_method(tab, "Borůvka")
  tab.click("Step forward")
  expect tab.count(css(".pick[transform='translate(200 150) rotate(24)']")) == 1
  expect tab.count(css(".pick[transform='translate(600 150) rotate(156)']")) == 1
  tab.click("Step forward")
  expect tab.attribute(css("#built-prim"), "d") == tab.attribute(css("#map > .road .line"), "d")
}

test "a pick's arrow stops short of a price that has moved off the middle" {
  tab = open_tab("/?map=v1_A200x300_B600x300_C400x100_D400x500_AB1_CD2")
  choose_method(tab, "Borůvka")
  tab.click("Step forward")
  expect tab.attribute("Link A–B at 1, undecided", "transform") == "translate(360 300)"
  price = tab.bounding_box("Link A–B at 1, undecided")
  expect tab.bounding_boxes(css(".pick")).all(arrow => not arrow.overlaps(price))
}
