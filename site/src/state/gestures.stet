// Turns presses and drags on the map into changes. Nothing changes until the pointer is let go.
import ../drawing/points { Point }
import ../rules/links { Town }
import ../rules/network { Spot }
import ./board
import ./edits
import ./selection { Selection }

pub table Tool | label: Str | hint: Str {
  draw         | "Draw"     | "Click to build a town. Drag from a town to link it."
  move         | "Move"     | "Drag a town. Its prices stay the same."
  erase        | "Erase"    | "Click a town or a link to remove it."
}

// A press that wanders less than this is still a click.
const drag_distance = 14.0

// `from` is just where the press was, and `at` is the nearest that a town could be to the pointer.
pub data Gesture { pointer: Int, target: Selection?, from: Point, at: Spot, is_drag: Bool = false }

pub var tool = Tool.draw
var gesture: Gesture? = none

// The map can fill a phone's screen, so a finger on it scrolls the page unless it has a town to
// drag.
pub live can_drag = @tool != :erase and @gesture is some(held) and held.target is some(:town(_))

// The link that's being drawn, which snaps to a town that it could end at.
pub live sketch: (Spot, Spot)? = if @tool == :draw
    and @gesture is some(held)
    and held.is_drag
    and held.target is some(:town(from)) {
  end = board.as_drawn.town_near(held.at).map(town => board.as_drawn.spot(town)) else held.at
  (board.as_drawn.spot(from), end)
} else {
  none
}

pub fn choose(wanted: Tool) {
  cancel()
  @tool = wanted
}

// A second finger calls off what the first was doing.
pub fn press(pointer: Int, target: Selection?, point: Point) {
  if @gesture is some(held) and held.pointer != pointer { return cancel() }
  @gesture = Gesture { pointer, target, from: point, at: Spot.near(point.x, point.y) }
}

pub fn drag(pointer: Int, point: Point) {
  held = @gesture else return
  if held.pointer != pointer { return }
  is_drag = held.is_drag or held.from.distance_to(point) >= drag_distance
  spot = Spot.near(point.x, point.y)
  @gesture = Gesture { ..held, at: spot, is_drag }
  if is_drag and @tool == :move and held.target is some(:town(town)) {
    board.preview_move(town, spot)
  }
}

// Returns true if a link was drawn.
pub fn release(pointer: Int) -> Bool {
  held = @gesture else return false
  if held.pointer != pointer { return false }
  @gesture = none
  match (@tool, held.target) {
    (:draw, none) if not held.is_drag and selection.is_empty => edits.add_town(held.at)
    _ if not held.is_drag => activate(held.target)
    (:draw, some(:town(from))) => return finish_link(from, held.at)
    (:move, some(:town(_))) => edits.finish_move()
    else => {}
  }

  false
}

pub fn activate(target: Selection?) {
  if @tool == :erase and target is some(unwanted) {
    edits.remove(unwanted)
  } else {
    selection.select(target)
  }
}

pub fn cancel() {
  @gesture = none
  board.cancel_move()
}

fn finish_link(from: Town, end: Spot) -> Bool {
  match board.as_drawn.town_near(end) {
    some(town) if town == from => return false
    some(town) => edits.connect(from, town)
    none => edits.connect_to_new_town(from, end)
  }

  true
}

// A key or another tab can remove the town that's being held.
task let_go_of_lost_towns {
  restart on board.towns

  cancel()
}
