import test_tabs { BoundingBox, css, open_tab }
import ../drawing/map_helpers { packed, scattered }
import ../page_helpers { square_map }
import ../rules/notation

with test_tabs

test "a long price between two close towns can be read in full" {
  tab = open_tab("/?map=v1_G600x400_H660x400_GH1234")
  price = tab.bounding_box("Link G–H at 1234, undecided")
  expect not price.overlaps(tab.bounding_box("Town G"))
    and not price.overlaps(tab.bounding_box("Town H"))
  expect tab.attribute(css(".tether"), "d") == "M630.0,400.0 630.0,360.0"
}

test "no town covers any of a price, on a desktop, a small laptop or a phone" {
  set_time_limit(120s)
  seed = each(0..2)
  tab = open_tab("/?map={notation.write(each(scattered(seed), packed(seed)))}")
  for (width, height) in [(1280, 800), (1000, 700), (390, 800)] {
    tab.resize(width, height)
    towns = tab.bounding_boxes(css(".town circle"))
    for price in tab.bounding_boxes(css(".tag rect")) {
      for town in towns {
        (x, y) = (town.x + town.width / 2.0, town.y + town.height / 2.0)
        across = x - x.clamp(price.x, price.x + price.width)
        down = y - y.clamp(price.y, price.y + price.height)
        expect across.hypot(down) >= town.width / 2.0
      }
    }
  }
}

fn middle_of(box: BoundingBox) -> Point {
  Point { x: box.x + box.width / 2.0, y: box.y + box.height / 2.0 }
}

test "each diagonal of a square has its price on it, and clear of the other" {
  tab = open_tab(square_map)
  tab.resize(each(1280, 390), 800)
  corners = tab.bounding_boxes(css(".town circle")).map(middle_of)
  for own, name in ["A–C", "B–D"] {
    price = tab.bounding_box(css(".tag[data-link='{name}']"))
    at = middle_of(price)
    expect at.distance_to(at.nearest_between(corners[own], corners[own + 2])) < 1.0
    expect at.distance_to(at.nearest_between(corners[1 - own], corners[3 - own]))
      > price.width.hypot(price.height) / 2.0 + 4.0
  }
}
