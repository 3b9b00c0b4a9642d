import test_tabs { BoundingBox, css, open_tab }
import ../page_helpers { open_touch_screen, open_window, widths }

with test_tabs

test "the toolbar leaves the hint in view in a short window" {
  tab = open_tab("/")
  tab.resize(920, 600)
  expect not tab.bounding_box(css(".toolbar")).overlaps(tab.bounding_box(css(".hint")))
}

fn is_inside(inner: BoundingBox, outer: BoundingBox) -> Bool {
  outer.x <= inner.x <= outer.x + outer.width - inner.width
    and outer.y <= inner.y <= outer.y + outer.height - inner.height
}

test "all five buttons are whole on a touch screen" {
  set_time_limit(120s)
  (width, height) = each((360, 740), (390, 800), (1024, 768), (915, 412), (920, 560))
  tab = open_touch_screen("/", width, height)
  sea = tab.bounding_box(css(".sea"))
  expect tab.bounding_boxes(css(".toolbar button")).count(button => is_inside(button, sea)) == 5
}

// The heights are chosen as the widths are.
test "the toolbar and each hint are whole and apart, in any window from 360 by 360" {
  set_time_limit(120s)
  tab = open_window("/", 1280, 800, each(false, true))
  tab.click(Tool.all[each(0..Tool.all.size)].label)
  for width in widths {
    for height in [360, 560, 600, 659, 660, 800] {
      tab.resize(width, height)
      [sea, tools, hint] =
        tab.bounding_boxes(css(".sea, .toolbar, .hint")) else panic("one is hidden")

      // The sea cuts off whatever sticks out of it.
      expect is_inside(tools, sea) and is_inside(hint, sea) and not tools.overlaps(hint)
    }
  }
}

test "all five buttons can be pressed in a small window" {
  tab = open_tab("/")
  (width, height) = each((920, 600), (920, 560), (360, 560))
  tab.resize(width, height)
  for tool in Tool.all {
    tab.click(tool.label)
    expect tab.is_visible(tool.hint) and not tab.overflows_horizontally(css(".hint"))
  }

  tab.press("t")
  tab.click("Undo")
  expect not tab.is_visible("Town M")
  tab.click("Redo")
  expect tab.is_visible("Town M")
}
