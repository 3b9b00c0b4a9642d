import random
import test_tabs { BrowserTab, css, open_tab }
import ../page_helpers { prices, towns }

with test_tabs

const triangle = "/?map=v1_A100x100_B400x100_C250x400_AB3_AC4_BC5"

// Each way in which a change reaches the saved map.
type Edit = build | remove | reprice | mistype | undo | redo

// A tab is slow to open, so these tests take a few long runs of edits, and not many short ones.
fn edits_from(seed: Int) -> List<Edit> {
  var generator = random.new(seed)
  List.filled_by(15, _ => Edit.all[generator.below(Edit.all.size)])
}

fn make(tab: BrowserTab, wanted: Edit) {
  match wanted {
    :build => tab.press("t")
    :remove => if tab.is_visible("Town C") {
      tab.press_in("Town C", "enter")
      tab.press("delete")
    }
    :reprice => type_price(tab, if prices(tab).starts_with("31") { "48" } else { "31" })
    :mistype => type_price(tab, "2.5")
    :undo => tab.press("ctrl+z")
    :redo => tab.press("ctrl+shift+z")
  }
}

// This presses keys, since the field goes partway through if another tab's map is found.
fn type_price(tab: BrowserTab, text: Str) {
  tab.press_in(css(".tag[data-link='A–B']"), "enter")
  tab.press_in(css("#price"), "ctrl+a")
  for key in text.chars { tab.press("{key}") }
  tab.press("escape")
}

fn drawn_in(tab: BrowserTab) -> Text { "{towns(tab)} {prices(tab)}" }

test "no edit loses a map that another tab has saved, heard or not" {
  tab = open_tab(triangle)
  for wanted in [Edit.build, :build, :undo] { make(tab, wanted) }
  theirs = `"v1_A100x100_B400x100_Z700x300_AB3_BZ77"`
  tab.store(:unsent, "network", theirs, is_heard: each(true, false))
  make(tab, Edit.all[each(0..Edit.all.size)])
  tab.reload()
  expect tab.is_visible("Link B–Z at 77, undecided")
}

test "two tabs and a reload show the same map, whichever makes each edit" {
  (one, other) = (open_tab(triangle), open_tab("/"))
  for at, wanted in edits_from(each(0..3)) {
    make(if at % 5 < 3 { one } else { other }, wanted)
    expect drawn_in(one) == drawn_in(other)
  }

  other.reload()
  expect drawn_in(one) == drawn_in(other)
}

test "edits do the same when the storage is full, and are saved once there's room" {
  (full, roomy) = (open_tab(triangle), open_tab(triangle, browser: "roomy"))
  full.set_storage_full(true)
  for wanted in edits_from(each(0..3)) {
    for tab in [full, roomy] { make(tab, wanted) }
    expect drawn_in(full) == drawn_in(roomy)
  }

  full.set_storage_full(false)
  for tab in [full, roomy] { make(tab, :build) }
  full.reload()
  expect drawn_in(full) == drawn_in(roomy)
}

test "a price that's refused leaves nothing to undo, and keeps what could be redone" {
  tab = open_tab("/")
  for wanted in [Edit.build, :undo] { make(tab, wanted) }
  type_price(tab, "2.5")
  expect tab.is_disabled("Undo") and tab.is_enabled("Redo")
  type_price(tab, "25")
  expect prices(tab).starts_with("25 ") and tab.is_enabled("Undo") and tab.is_disabled("Redo")
}

test "Undo and Redo go through a plain list of the different maps that edits have left" {
  tab = open_tab(triangle)
  tab.reload()
  var maps: List<Text> = [drawn_in(tab)], at = 0
  for wanted in edits_from(each(0..6)) {
    make(tab, wanted)
    match wanted {
      :undo => at = max(at - 1, 0)
      :redo => at = min(at + 1, maps.size - 1)
      else => if drawn_in(tab) != maps[at] {
        at += 1
        maps.truncate(at)
        maps.push(drawn_in(tab))
      }
    }

    expect drawn_in(tab) == maps[at]
    expect tab.is_enabled("Undo") == (at > 0) and tab.is_enabled("Redo") == (at < maps.size - 1)
  }
}
