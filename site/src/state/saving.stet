// The one map that's kept in the browser, which all of its tabs share. Only own_map.stet imports
// this file, so the slots are ready before its map gets a first value.
import json
import storage
import ../rules/network { Network }
import ../rules/notation
import ./own_map

// `:unsent` outlasts a crash. A map that an earlier version left in the usual area is still read.
live slot = storage.slot<Text>(
  "network",
  "",
  from_text: readable_map,
  area: :unsent,
  on.outside_change: follow_other_tab(),
)

live earlier_slot = storage.slot<Text>("network", "")

pub live saved_map: Network? = notation.parse(@slot.found else @earlier_slot.value)

// A tab that was asleep may have missed another's save. Then this follows that tab, saves nothing,
// and returns false.
pub fn save_unless_outdated(edited: Network) -> Bool {
  known = copy @slot.value
  @slot.read_again()
  if @slot.found is some(latest) and latest != known {
    follow_other_tab()
    return false
  }

  @slot.set(notation.write(edited))
  true
}

fn follow_other_tab() {
  if notation.parse(@slot.value) is some(newer) { own_map.give_way_to(newer) }
}

// The slot keeps a copy of whatever this refuses.
fn readable_map(stored: Str) -> Text? {
  text = try json.try_decode<Text>(stored)
  if notation.parse(text) is none { none } else { text }
}
