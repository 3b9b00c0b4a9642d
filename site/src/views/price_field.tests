import test_tabs { BoundingBox, BrowserTab, css }
import ../page_helpers { choose_link, has_total, open_window, prices, square_map, tick_box }

with test_tabs

const warning = "Use a whole number from 0 to 9999."

fn refuse_a_price(tab: BrowserTab) {
  choose_link(tab, "B–D")
  tab.type(css("#price"), "2.5")
  expect tab.is_visible(warning)
}

test "the first press on the tick box counts after a refused price" {
  set_time_limit(120s)
  (width, height, has_touch) =
    each((1000, 700, false), (1180, 700, false), (1366, 768, false), (390, 800, true))
  tab = open_window(square_map, width, height, has_touch)
  tab.click("Go to the end")
  refuse_a_price(tab)
  if has_touch { tab.tap(tick_box) } else { tab.click(tick_box) }
  expect prices(tab) == "4 5 6 7 8 9★" and has_total(tab, 18) and not tab.is_visible(warning)
}

const controls = "button, input, select, [role=tab], [role=button]"

// Where each control is on the page, however far that's been scrolled.
fn control_boxes(tab: BrowserTab) -> List<BoundingBox> {
  top = tab.bounding_box(css(".app")).y
  tab.bounding_boxes(css(controls))
    .map(box => BoundingBox { ..box, y: (box.y - top).round(), height: box.height.round() })
}

// A press takes the focus before it's let go, so it misses a control that then moves.
test "no control is covered by a refused price's warning, or moves when the focus leaves" {
  set_time_limit(120s)
  tab = open_window(square_map, 1280, 800, each(false, true))
  if each(false, true) { tab.click("Go to the end") }
  for (width, height) in [
    (360, 740), (640, 360), (899, 700), (915, 412), (1199, 700), (1200, 700),
  ] {
    tab.resize(width, height)
    refuse_a_price(tab)
    shown = tab.bounding_box(css(".caption [role=alert]"))
    expect not tab.bounding_boxes(css(controls)).any(box => box.overlaps(shown))
    expect shown.y >= tab.bounding_box(css(".caption")).y
    before = control_boxes(tab)
    tab.press("tab")
    expect not tab.is_visible(warning) and control_boxes(tab) == before
  }
}
