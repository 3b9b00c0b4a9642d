// Opens another map in place of the student's: from the New map menu, from what they've typed, or
// from a shared address. Only one map is kept, and Undo doesn't outlast a reload, so it may ask
// first.
import widgets/dialog
import ../rules/examples { Example }
import ../rules/network { Network }
import ./edits
import ./gestures
import ./own_map
import ./player

var last_ready_made: Network? = none

pub action open_ready_made(other: Network) {
  skip if running

  if await open_new(other) { @last_ready_made = other }
}

// The student has asked for this map, and can see the one that it replaces. So the page asks only
// if their own work would go.
pub fn open_new(other: Network) -> Bool {
  must_ask = not is_ready_made(own_map.network)
  await open(other, must_ask, "Open a new map?")
}

// Whoever follows an address hasn't asked to lose anything. So the page asks before any saved map
// goes, even an example, but not on a first visit, or if the address has that same map.
pub fn open_shared(other: Network) {
  must_ask = own_map.is_saved and own_map.network != other
  _ = await open(other, must_ask, "Open the shared map?")
}

// A map that's still just as New map made it has none of the student's work in it.
fn is_ready_made(network: Network) -> Bool {
  network.towns().is_empty()
    or @last_ready_made == network
    or Example.all.any(it => it.network() == network)
}

// Returns false if the student would rather keep their map.
fn open(other: Network, must_ask: Bool, question: Str) -> Bool {
  if must_ask and not await may_replace(question) { return false }
  gestures.choose(:draw)
  edits.replace_with(other)
  player.begin_new_map()
  true
}

fn may_replace(question: Str) -> Bool {
  detail =
    "It takes the place of the map that you have here. To keep both, first use Share to copy yours."
  await dialog.confirm(question, detail: detail, accept: "Open", decline: "Keep mine")
}
