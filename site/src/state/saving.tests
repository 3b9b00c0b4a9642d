import test_tabs { css, open_blank_tab, open_tab }
import ../page_helpers { choose_link, open_map, pair_map, prices, saved_text, towns }
import ./edit_helpers { Edit, drawn_in, edits_from, make, triangle }

with test_tabs

test "the map outlasts a reload, and one that can't be read gives way to the first example" {
  tab = open_tab(pair_map)
  choose_link(tab, "A–B")
  tab.type(css("#price"), "8")
  tab.reload()
  expect prices(tab) == "8" and tab.address() == "/"

  tab.store(:unsent, "network", `"v1_AB3"`)
  tab.reload()
  expect towns(tab) == "ABCDEFGHIJKL"
}

// A test can't kill its browser, but this is the one area that Stet brings back afterward.
test "the map is kept where it outlasts a crash" {
  tab = open_tab(pair_map)
  expect tab.stored(:unsent, "network") == `"v1_A100x100_B400x100_AB30"`
}

test "a map that an earlier version saved still opens, and changes to it are kept" {
  tab = open_blank_tab()
  tab.store(:local, "network", `"v1_A100x100_B400x100_AB30"`)
  tab.visit("/")
  tab.press("t")
  tab.reload()
  expect towns(tab) == "ABC" and prices(tab) == "30"
}

test "a saved map that can't be read is set aside before it's saved over" {
  newer = `"v2_A100x100_B400x100_AB30"`
  tab = open_tab("/")
  tab.store(:unsent, "network", newer)
  tab.reload()
  tab.press("t")
  expect tab.stored(:unsent, "network.unread") == newer
}

test "the map on show stays if the saved one is damaged or cleared" {
  tab = open_tab(pair_map)
  tab.store(:unsent, "network", each(some(`"v1_AB3"`), none))
  expect towns(tab) == "AB"
  tab.press("t")
  tab.reload()
  expect towns(tab) == "ABC"
}

test "drawing goes on when the storage is full" {
  tab = open_tab("/")
  tab.set_storage_full(true)
  open_map(tab, "Five towns")
  expect towns(tab) == "ABCDE"
}

test "edits do the same when the storage is full, and are saved once there's room" {
  (full, roomy) = (open_tab(triangle), open_tab(triangle, browser: "roomy"))
  full.set_storage_full(true)
  for wanted in edits_from(each(0..3)) {
    for tab in [full, roomy] { make(tab, wanted) }
    expect drawn_in(full) == drawn_in(roomy)
  }

  full.set_storage_full(false)
  for tab in [full, roomy] { make(tab, :build) }
  full.reload()
  expect drawn_in(full) == drawn_in(roomy)
}

test "another tab's change shows here, and Undo can't erase it" {
  (one, other) = (open_tab("/"), open_tab("/"))
  open_map(one, "Five towns")
  open_map(other, "Every price the same")
  expect towns(one) == "ABCDEFG" and one.is_disabled("Undo")
}

test "a tab that was asleep doesn't save its old map over a newer one" {
  newer = `"v1_A100x100_B400x100_AB30"`
  tab = open_tab("/")
  tab.store(:unsent, "network", newer, is_heard: false)
  tab.press("t")
  expect saved_text(tab) == newer and towns(tab) == "AB"
  expect tab.is_visible("The map was changed in another tab, so here it is as it now stands.")
}

test "no edit loses a map that another tab has saved, heard or not" {
  tab = open_tab(triangle)
  for wanted in [Edit.build, :build, :undo] { make(tab, wanted) }
  theirs = `"v1_A100x100_B400x100_Z700x300_AB3_BZ77"`
  tab.store(:unsent, "network", theirs, is_heard: each(true, false))
  make(tab, Edit.all[each(0..Edit.all.size)])
  tab.reload()
  expect tab.is_visible("Link B–Z at 77, undecided")
}

test "two tabs and a reload show the same map, whichever makes each edit" {
  (one, other) = (open_tab(triangle), open_tab("/"))
  for at, wanted in edits_from(each(0..3)) {
    make(if at % 5 < 3 { one } else { other }, wanted)
    expect drawn_in(one) == drawn_in(other)
  }

  other.reload()
  expect drawn_in(one) == drawn_in(other)
}
