// Opens a map in place of the student's, from the New map menu or from what they've typed.
import ../rules/examples { Example }
import ../rules/network { Network }
import ./board
import ./gestures
import ./player

var last_ready_made: Network? = none

// A map that's still just as New map made it has none of the student's work in it.
fn is_ready_made(network: Network) -> Bool {
  network.towns().is_empty()
    or @last_ready_made == network
    or Example.all.any(it => it.network() == network)
}

pub action open_ready_made(network: Network) {
  skip if running

  if await open(network) { @last_ready_made = network }
}

// Returns false if the student would rather keep their map.
pub fn open(network: Network) -> Bool {
  if not is_ready_made(board.settled) and not await board.may_replace("Open a new map?") {
    return false
  }

  gestures.choose(:draw)
  board.replace_with(network)
  player.begin_new_map()
  true
}
