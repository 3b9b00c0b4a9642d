import browser
import ../rules/links { Link, Price, max_price }
import ../state/player
import ../state/typed_price

// `on.enter` is told each price, once the link has it.
pub view PriceField(link: Link, on.enter: Price) {
  live field = typed_price.field(link, player.position)

  <label>
    "Price"
    <input
      id="price"
      inputmode="numeric"
      autocomplete="off"
      aria-invalid={@field.is_refused}
      value={@field.text}
      on.mount={select_on_focus(element)}
      on.input={on.enter(@field.enter(value))}
      on.keydown.enter={Window.focus("map")}
      on.blur={@field.leave()}
    />
  </label>
  if @field.is_refused {
    <small class="danger" role="alert">"Use a whole number from 0 to {max_price}."</small>
  }
}

fn select_on_focus(input: HTMLInputElement) { input.on_focus(_ => input.select()) }
