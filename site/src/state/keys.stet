import widgets/shortcuts { Command }
import ../rules/invent
import ./board
import ./edits
import ./gestures { Tool }
import ./player
import ./selection

const nudge_length = 20

pub type Action =
  | play
  | forward
  | back
  | start
  | end
  | tool(Tool)
  | add_town
  | nudge(across: Int, down: Int)
  | remove
  | undo
  | redo
  | deselect

pub const commands: List<Command<Action>> = [
  Command { id: Action.play, label: "Play or pause", keys: "p" },
  Command { id: Action.forward, label: "Step forward", keys: "right" },
  Command { id: Action.back, label: "Step back", keys: "left" },
  Command { id: Action.start, label: "Go to the start", keys: "home" },
  Command { id: Action.end, label: "Go to the end", keys: "end" },
  Command { id: Action.tool(:draw), label: "Draw", keys: "d" },
  Command { id: Action.tool(:move), label: "Move", keys: "m" },
  Command { id: Action.tool(:erase), label: "Erase", keys: "e" },
  Command { id: Action.add_town, label: "Build a town", keys: "t" },
  Command { id: Action.nudge(-1, 0), label: "Move the selected town left", keys: "shift+left" },
  Command { id: Action.nudge(1, 0), label: "Move it right", keys: "shift+right" },
  Command { id: Action.nudge(0, -1), label: "Move it up", keys: "shift+up" },
  Command { id: Action.nudge(0, 1), label: "Move it down", keys: "shift+down" },
  Command { id: Action.remove, label: "Remove the selection", keys: "delete" },
  Command { id: Action.remove, label: "Remove it, on a Mac", keys: "backspace" },
  Command { id: Action.undo, label: "Undo", keys: "mod+z" },
  Command { id: Action.redo, label: "Redo", keys: "mod+shift+z" },
  Command { id: Action.deselect, label: "Deselect, or stop a drag", keys: "escape" },
]

var listener = shortcuts.Listener()

pub fn press(key: KeyEvent) {
  if is_for_focused_control(key) { return }

  // A new link leaves the focus in its price, where Undo should still take the link back.
  is_undo = (key.ctrl or key.meta) and key.key is "z" | "Z"
  heard = KeyEvent { ..key, in_text_field: key.in_text_field and not is_undo }
  if @listener.press(heard, commands) is some(wanted) { perform(wanted) }
}

// Tabs and sliders have their own use for the arrows, and a menu has one for every key.
fn is_for_focused_control(key: KeyEvent) -> Bool {
  is_movement = key.key.starts_with("Arrow") or key.key is "Home" | "End"
  has_focus("[role=menu]") or (is_movement and has_focus("[role=tab], [type=range]"))
}

fn has_focus(selector: Str) -> Bool {
  not Window.find(":is({selector}):focus-within", "").is_empty()
}

fn perform(wanted: Action) {
  gestures.cancel()
  match wanted {
    :play => player.play_or_pause()
    :forward => player.go_to(player.position + 1)
    :back => player.go_to(player.position - 1)
    :start => player.go_to(0)
    :end => player.go_to(player.last)
    :tool(tool) => gestures.choose(tool)
    :add_town => edits.add_town(invent.free_spot(board.as_drawn))
    :nudge(across, down) => edits.move_selected(across * nudge_length, down * nudge_length)
    :remove => edits.remove_selected()
    :undo => edits.undo_change()
    :redo => edits.redo_change()
    :deselect => selection.clear()
  }
}
