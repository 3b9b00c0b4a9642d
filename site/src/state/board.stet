// The network that's on show, and the edits that can be made to it.
import viewport
import widgets/toasts
import ../drawing/labels { marker_scale_for }
import ../drawing/roads { roads_of }
import ../rules/links { Link, Price, Town }
import ../rules/network { Network, Refusal, Spot }
import ../words/refusals
import ./own_map
import ./selection { Selection }
import ./trial { Trial }
import ./typed_price

// The network that the methods solve, which has any tried price in place of the real one.
pub live as_tried = match trial.current {
  some(tried) => own_map.network.with_price(tried.link, tried.price)
  none => own_map.network
}

// The network as it would be if the town that's being dragged were let go.
var preview: Network? = none

pub live as_drawn = @preview else @as_tried
pub live marker_scale = marker_scale_for(viewport.width, viewport.height)
pub live all_roads = roads_of(@as_drawn, marker_scale: @marker_scale)
pub live offered = @as_tried.links
pub live towns = own_map.network.towns()
pub live can_undo = own_map.can_undo or trial.current is not none

pub fn replace_with(other: Network) {
  selection.clear()
  change((edit it) => { it = other })
}

pub fn add_town(spot: Spot) {
  change((edit it) => { _ = it.add_town(spot) })
}

// Links two towns, if they aren't linked already, and selects the link.
pub fn connect(one: Town, other: Town) {
  if own_map.network.link_between(one, other) is none {
    change((edit it) => it.connect(one, other))
  }

  selection.select(:link(one, other))
}

pub fn connect_to_new_town(from: Town, spot: Spot) {
  var built: Town? = none
  change((edit it) => {
    town = it.add_town(spot)
    it.connect(from, town)
    built = town
  })

  selection.select(built.map(town => Selection.link(from, town)))
}

pub fn remove(unwanted: Selection) {
  selection.clear()
  change((edit it) => match unwanted {
    :town(town) => it.remove_town(town)
    :link(a, b) => if it.link_between(a, b) is some(link) { it.remove_link(link) }
  })
}

pub fn remove_selected() {
  if selection.current is some(unwanted) { remove(unwanted) }
}

pub fn set_tick(link: Link, is_ticked: Bool) { change((edit it) => it.set_tick(link, is_ticked)) }

pub fn keep_tried_price() {
  Trial { link, price } = copy trial.current else return
  change((edit it) => it.set_price(link, price))
}

pub fn move_selected(across: Int, down: Int) {
  town = copy selection.town else return
  Spot { x, y } = own_map.network.spot(town)
  change((edit it) => it.place(town, Spot.near(F64(x + across), F64(y + down))))
}

// A town that's dragged onto another stays at the last spot that had room.
pub fn preview_move(town: Town, spot: Spot) {
  trial.end()
  var moved = copy own_map.network
  moved.place(town, spot) catch _ { return }
  @preview = moved
}

pub fn finish_move() {
  moved = copy (@preview else own_map.network)
  change((edit it) => { it = moved })
}

pub fn cancel_move() { @preview = none }

pub fn undo_change() {
  if trial.current is not none { return trial.end() }
  selection.clear()
  own_map.undo_change()
}

pub fn redo_change() {
  selection.clear()
  own_map.redo_change()
}

fn change(make_change: fn(edit Network) fails Refusal) {
  trial.end()
  typed_price.forget_origin()
  var changed = copy own_map.network
  make_change(edit changed) catch refusal {
    toasts.show(refusals.explain(refusal))
    return
  }

  own_map.change_to(changed)
}
