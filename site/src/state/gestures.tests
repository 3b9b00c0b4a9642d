import test_tabs { BoundingBox, BrowserTab, css, open_tab }
import ../page_helpers {
  choose_link, click_at, has_total, move_pointer, open_finished, open_touch_screen, prices,
  square_map, start_drag, text_of, towns,
}

with test_tabs

const town_c = (280, 305)
const town_g = (510, 390)

test "a click builds a town under the pointer, whatever the window's shape" {
  tab = open_tab("/")
  tab.resize(each(1000, 1800), 900)
  click_at(tab, (900, 530))
  expect tab.attribute("Town M", "transform") == "translate(900 530)"
  click_at(tab, (935, 530))
  expect tab.is_visible("That's too close to another town.") and towns(tab).size == 13
}

test "a drag links two towns at a price that can be typed over, and doesn't link them twice" {
  tab = open_tab("/")
  page_helpers.drag(tab, town_c, (500, 380))
  expect prices(tab, "[data-link='C–G']") == "25" and tab.is_focused(css("#price"))
  tab.press("6")
  page_helpers.drag(tab, town_g, town_c)
  expect prices(tab, "[data-link='C–G']") == "6"
}

test "a drag to an empty spot builds a linked town, as one step to undo" {
  tab = open_tab("/")
  page_helpers.drag(tab, town_g, (510, 540))
  expect prices(tab, "[data-link='G–M']") == "15"
  tab.click("Undo")
  expect towns(tab) == "ABCDEFGHIJKL" and tab.is_disabled("Undo")
  tab.click("Redo")
  expect prices(tab, "[data-link='G–M']") == "15"
}

test "a drag back to its own town, a drag over the sea and a click to deselect change nothing" {
  tab = open_tab("/")
  start_drag(tab, town_c, (400, 350))
  expect tab.count(css(".sketch")) == 2
  move_pointer(tab, town_c)
  tab.pointer_up()
  page_helpers.drag(tab, (60, 60), (200, 50))
  choose_link(tab, "A–B")
  click_at(tab, (900, 530))
  expect tab.is_disabled("Undo") and tab.count(css(".sketch")) == 0
}

test "moving a town keeps the prices and the step, and stops short of another town" {
  tab = open_tab("/")
  tab.type("Step", "4")
  before = prices(tab)
  tab.click("Move")
  start_drag(tab, town_c, (400, 330))
  move_pointer(tab, town_g)
  tab.pointer_up()
  expect tab.attribute("Town C", "transform") == "translate(400 330)"
  expect prices(tab) == before and text_of(tab, ".count") == "4 / 22"
  tab.click("Undo")
  expect tab.attribute("Town C", "transform") == "translate(280 305)"
}

test "a second finger calls off a move" {
  tab = open_tab("/")
  tab.click("Move")
  tab.finger_down(css("#map"), 280.0, 305.0)
  tab.finger_move(css("#map"), 400.0, 330.0)
  expect tab.attribute("Town C", "transform") != "translate(280 305)"
  tab.finger_down(css("#map"), 900.0, 530.0, finger: 2)
  tab.finger_up(finger: 2)
  tab.finger_up()
  expect tab.attribute("Town C", "transform") == "translate(280 305)" and tab.is_disabled("Undo")
}

test "erasing splits a finished network into a tree for each piece" {
  tab = open_finished("/")
  tab.click("Erase")
  tab.click("Town F")
  choose_link(tab, "E–G")
  expect text_of(tab, ".caption h2") == "2 trees with 9 links, for a total of 135"
  expect has_total(tab, 135)
}

test "a link that's let go outside the map is dropped" {
  tab = open_tab("/")
  page_helpers.drag(tab, town_c, (1150, 300))
  expect tab.is_disabled("Undo") and tab.count(css(".sketch")) == 0
}

test "dragging off a town at the edge of the map doesn't erase it" {
  tab = open_tab("/?map=v1_A100x560_B400x100_AB30")
  tab.click("Erase")
  page_helpers.drag(tab, (100, 560), (100, 700))
  expect towns(tab) == "AB"
}

test "a press is a click just when it barely moves, in any direction, at any corner" {
  tab = open_tab("/?map=v1_A40x40_B960x40_C40x560_D960x560")
  tab.click("Erase")
  (x, y) = each((40, 40), (960, 40), (40, 560), (960, 560))
  for (dx, dy) in [(1, 0), (0, 1), (-1, 0), (0, -1)] {
    page_helpers.drag(tab, (x, y), (x + 20 * dx, y + 20 * dy))
    expect towns(tab).size == 4
    page_helpers.drag(tab, (x, y), (x + 8 * dx, y + 8 * dy))
    expect towns(tab).size == 3
    tab.click("Undo")
  }
}

test "a phone on its side can be swiped off a map that fills its screen" {
  set_time_limit(120s)
  (width, height) = each((844, 390), (780, 360))
  tab = open_touch_screen("/", width, height)
  tab.scroll_by(css(".toolbar"), 0.0, 177.0)
  before = tab.bounding_box(css("#map"))
  expect before.y <= 0.0 and before.y + before.height >= F64(height)

  tab.finger_down(css("#map"), 60.0, 340.0)
  tab.finger_move(css("#map"), 60.0, 140.0)
  tab.finger_up()
  expect tab.bounding_box("Play").y < F64(height - 44) and tab.is_disabled("Undo")
}

fn scrolled(tab: BrowserTab) -> F64 { -tab.bounding_box(css(".app")).y }

// Swipes between two heights on the screen. Returns true if the page followed the finger.
fn swipe(tab: BrowserTab, x: F64, from: F64, to: F64) -> Bool {
  before = scrolled(tab)
  tab.finger_down(css(".app"), x, before + from)
  tab.finger_move(css(".app"), x, before + to)
  tab.finger_up()
  (before - scrolled(tab)) * (to - from) > 0.0
}

test "one finger takes a phone's page to its end and back, and leaves the map alone" {
  set_time_limit(120s)
  (width, height, is_finished) =
    each((844, 390, false), (780, 360, true), (915, 412, false), (360, 740, true))
  tab = open_touch_screen("/", width, height)
  if is_finished {
    tab.tap("Go to the end")
    tab.scroll_by("Replay", 0.0, -1000.0)
  }

  (x, bottom) = (F64(width / 2), F64(height - 1))
  end = tab.bounding_box(css(".app")).height - F64(height)
  for (down, goal) in [(-170.0, end), (170.0, 0.0)] {
    while (scrolled(tab) - goal).abs() > 1.0 {
      // A swipe from a town would draw, and one in a list may scroll just that list.
      markers = tab.bounding_boxes(css(".town"))
      starts = [bottom / 2.0, 40.0, bottom - 40.0].filter(y => {
        not markers.any(it => it.overlaps(BoundingBox { x, y, width: 1.0, height: 1.0 }))
      })

      expect starts.any(y => swipe(tab, x, y, (y + down).clamp(0.0, bottom)))
    }
  }

  expect tab.is_disabled("Undo")
}

test "with any tool, a swipe over the sea, the land, a link or a price only scrolls" {
  set_time_limit(120s)
  tab = open_touch_screen(square_map, 844, 390)
  tab.reload()
  tab.tap(each("Draw", "Move", "Erase"))
  tab.scroll_by(css(".toolbar"), 0.0, 177.0)
  for (x, y) in [(60.0, 300.0), (360.0, 300.0), (700.0, 220.0), (700.0, 300.0)] {
    for down in [-60.0, 60.0] {
      before = scrolled(tab)
      tab.finger_down(css("#map"), x, y)
      tab.finger_move(css("#map"), x, y + down)
      tab.finger_up()
      expect (before - scrolled(tab)) * down > 0.0
    }
  }

  expect tab.is_disabled("Undo") and not tab.is_visible("Deselect")
}

// The page has to keep still under the finger.
fn drag_by_finger(tab: BrowserTab, from: (F64, F64), to: (F64, F64)) {
  tab.finger_down(css("#map"), from.0, from.1)
  before = scrolled(tab)
  tab.finger_move(css("#map"), to.0, to.1)
  expect scrolled(tab) == before
  tab.finger_up()
}

test "a finger still builds, links, moves and erases" {
  set_time_limit(120s)
  (width, height) = each((844, 390), (780, 360), (360, 740))
  tab = open_touch_screen("/", width, height)
  drag_by_finger(tab, (60.0, 60.0), (60.0, 60.0))
  drag_by_finger(tab, (130.0, 210.0), (470.0, 205.0))
  drag_by_finger(tab, (130.0, 210.0), (60.0, 60.0))
  expect prices(tab, "[data-link='A–F']") == "34" and tab.count(css(".tag[data-link='A–M']")) == 1

  tab.tap("Move")
  drag_by_finger(tab, (470.0, 205.0), (470.0, 80.0))
  expect tab.attribute("Town F", "transform") == "translate(470 80)"

  tab.tap("Erase")
  tab.tap("Town M")
  tab.tap(css(".tag[data-link='A–B']"))
  expect towns(tab) == "ABCDEFGHIJKL" and tab.count(css(".tag[data-link='A–B']")) == 0
}

test "towns without links say so, and a right click on the sea builds nothing" {
  tab = open_tab("/?map=v1_A100x100_B400x100")
  expect text_of(tab, ".caption h2") == "No links yet"
  tab.click("Town A")
  expect text_of(tab, ".caption :is(h2, p)") == "Town A | It has no links yet."
  tab.click("Deselect")

  // Both of these land in the middle of the map.
  tab.right_click(css("#map"))
  expect towns(tab) == "AB"
  tab.click(css("#map"))
  expect towns(tab) == "ABC"
}
