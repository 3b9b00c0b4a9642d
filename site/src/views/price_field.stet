import browser
import ../rules/links { Price, max_price }

data Typing { text: Text, price_before: Price }

fn Typing.entered(self) -> Price? { Price.of(try @text.trim().to_int()) }

// Text that isn't a price puts the old one back, so that "2.5" doesn't leave it at 2.
fn Typing.price(self) -> Price { @entered() else @price_before }

// Each keystroke takes effect at once, so nothing is lost if the field goes while it has the focus.
pub view PriceField(price: Price, on.enter: Price) {
  var last_typed: Typing? = none

  // What was typed is out of date once something else has changed the price.
  live typing: Typing? = if @last_typed?.price() == price { @last_typed } else { none }
  live is_wrong = @typing is some(typed) and typed.entered() is none

  fn accept_text(text: Str) {
    typed = Typing { text, price_before: @typing?.price_before else price }
    @last_typed = typed
    on.enter(typed.price())
  }

  <label>
    "Price"
    <input
      id="price"
      inputmode="numeric"
      autocomplete="off"
      aria-invalid={@is_wrong}
      value={@typing?.text else "{price}"}
      on.mount={select_on_focus(element)}
      on.input={accept_text(value)}
      on.keydown.enter={Window.focus("map")}
      on.blur={@last_typed = none}
    />
  </label>
  if @is_wrong {
    <small class="danger" role="alert">"Use a whole number from 0 to {max_price}."</small>
  }
}

fn select_on_focus(field: HTMLInputElement) { field.on_focus(_ => field.select()) }
