// The student's own map, which is the only one that's saved, shared or kept for Undo. Each change
// to it is saved at once, or else dropped for another tab's newer map.
import extra/undo
import widgets/toasts
import ../rules/examples { Example }
import ../rules/network { Network }
import ./board
import ./saving
import ./selection

pub var network = saving.saved_map else Example.island.network()
var history = undo.History<Network>.new()

pub live is_saved = saving.saved_map is not none
pub live can_undo = @history.can_undo()
pub live can_redo = @history.can_redo()

// The map as it once stood, with what could be undone and redone then.
pub type Checkpoint { pub readonly network: Network, history: undo.History<Network> }

pub fn checkpoint() -> Checkpoint { Checkpoint { network: @network, history: @history } }

// This is one step to undo, or none if the map is the same.
pub fn change_to(take changed: Network) {
  if changed != @network { @history.record(replace(edit @network, changed)) }
  save_or_drop_edit()
}

// The same, in place of all the changes since a checkpoint.
pub fn change_since(earlier: Checkpoint, take changed: Network) {
  @network = earlier.network
  @history = earlier.history
  change_to(changed)
}

pub fn undo_change() {
  @history.undo(edit @network)
  save_or_drop_edit()
}

pub fn redo_change() {
  @history.redo(edit @network)
  save_or_drop_edit()
}

// Another tab has saved this map. Undo would erase that tab's work, so it's forgotten.
pub fn give_way_to(newer: Network) {
  @network = newer
  @history.clear()
  selection.clear()
  board.cancel_move()
}

// Another tab's newer map outweighs the one edit made here.
fn save_or_drop_edit() {
  board.cancel_move()
  if not saving.save_unless_outdated(@network) {
    toasts.show("The map was changed in another tab, so here it is as it now stands.")
  }
}
