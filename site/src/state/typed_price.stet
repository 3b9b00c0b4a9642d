// Typing in the selected link's Price field.
//
// Each keystroke takes effect at once, so nothing is lost if the field goes while it has the focus.
// But that takes the link through prices that weren't meant, as "2.5" does by way of 2. This file
// has the two things that are remembered to get back from those:
//
// - An `Entry` lasts while the field has the focus. It takes "2.5" back to the price it began with.
// - The `Origin` lasts until something is selected, or there's another edit. Each price is one edit
//   from there, in place of the one before. So if its own price comes back, nothing has happened:
//   Undo and Redo are as they were, and the run is at its step.
import ../rules/links { Link, Price }
import ./own_map { Checkpoint }
import ./trial

data Entry { text: Text, fallback: Price }

fn Entry.as_typed(self) -> Price? { Price.of(try @text.trim().to_int()) }

fn Entry.price(self) -> Price { @as_typed() else @fallback }

data Origin { map: Checkpoint, step: Int }

var origin: Origin? = none

// The step that the run had reached, if typing has left the map as it was then.
pub live step_to_resume: Int? = match @origin {
  some(origin) if origin.map.network == own_map.network => origin.step
  else => none
}

pub fn forget_origin() { @origin = none }

// The field for a link, which has its real price, while the run is at this step.
pub helper field(link: Link, step: Int) {
  var last_entry: Entry? = none

  // What was typed is out of date once something else has changed the price.
  live entry: Entry? = if @last_entry?.price() == link.price { @last_entry } else { none }

  pub live text: Text = @entry?.text else "{link.price}"
  pub live is_refused = @entry is some(typed) and typed.as_typed() is none

  // Returns the price that the text stands for.
  pub fn enter(text: Str) -> Price {
    typed = Entry { text, fallback: @entry?.fallback else link.price }
    @last_entry = typed
    reprice(link, typed.price(), step)
    typed.price()
  }

  pub fn leave() { @last_entry = none }
}

// Like any edit, this ends a trial. The others are in edits.stet, and each forgets the origin.
fn reprice(link: Link, price: Price, step: Int) {
  trial.end()
  if price == link.price { return }
  from = @origin.take() else Origin { map: own_map.checkpoint(), step }
  @origin = from
  own_map.change_since(from.map, own_map.network.with_price(link, price))
}
