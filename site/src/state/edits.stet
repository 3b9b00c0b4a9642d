// The edits that a student can make to their map, apart from typing a price, and Undo and Redo.
import widgets/toasts
import ../rules/links { Link, Town }
import ../rules/network { Network, Refusal, Spot }
import ../words/refusals
import ./board
import ./own_map
import ./selection { Selection }
import ./trial { Trial }
import ./typed_price

pub live can_undo = own_map.can_undo or trial.current is not none
pub live can_redo = own_map.can_redo

pub fn replace_with(other: Network) {
  selection.clear()
  change((edit it) => { it = other })
}

pub fn add_town(spot: Spot) {
  change((edit it) => { _ = it.add_town(spot) })
}

// Links two towns, if they aren't linked already, and selects the link.
pub fn connect(one: Town, other: Town) {
  if own_map.network.link_between(one, other) is none {
    change((edit it) => it.connect(one, other))
  }

  selection.select(:link(one, other))
}

pub fn connect_to_new_town(from: Town, spot: Spot) {
  var built: Town? = none
  change((edit it) => {
    town = it.add_town(spot)
    it.connect(from, town)
    built = town
  })

  selection.select(built.map(town => Selection.link(from, town)))
}

pub fn remove(unwanted: Selection) {
  selection.clear()
  change((edit it) => match unwanted {
    :town(town) => it.remove_town(town)
    :link(a, b) => if it.link_between(a, b) is some(link) { it.remove_link(link) }
  })
}

pub fn remove_selected() {
  if selection.current is some(unwanted) { remove(unwanted) }
}

pub fn set_tick(link: Link, is_ticked: Bool) { change((edit it) => it.set_tick(link, is_ticked)) }

pub fn keep_tried_price() {
  Trial { link, price } = copy trial.current else return
  change((edit it) => it.set_price(link, price))
}

pub fn move_selected(across: Int, down: Int) {
  town = copy selection.town else return
  Spot { x, y } = own_map.network.spot(town)
  change((edit it) => it.place(town, Spot.near(F64(x + across), F64(y + down))))
}

pub fn finish_move() {
  moved = copy (board.preview else own_map.network)
  change((edit it) => { it = moved })
}

pub fn undo_change() {
  if trial.current is not none { return trial.end() }
  selection.clear()
  own_map.undo_change()
}

pub fn redo_change() {
  selection.clear()
  own_map.redo_change()
}

// Every edit ends a trial and a run of typed prices first, even if it's then refused.
fn change(make_change: fn(edit Network) fails Refusal) {
  trial.end()
  typed_price.forget_origin()
  var changed = copy own_map.network
  make_change(edit changed) catch refusal {
    toasts.show(refusals.explain(refusal))
    return
  }

  own_map.change_to(changed)
}
