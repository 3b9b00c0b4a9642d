// The panel below the map, which explains the current step or whatever is selected.
import icons { Icon }
import ../rules/links { Link, Price, max_price }
import ../rules/margins { Margin }
import ../state/board
import ../state/player
import ../words/leeway
import ../words/narration { narrate }
import ../words/phrases { Caption, priced }
import ./explanation { Explanation }
import ./price_field { PriceField }

pub view Inspector() {
  <div class="caption">
    if board.selected_link is some(link) {
      <LinkInspector key={link.name()} link={link}/>
    } else {
      <Explanation
        caption={narrate(player.step, player.method, board.towns)}
        shown={player.moment}
      />
    }
  </div>
}

view LinkInspector(link: Link) {
  // The slider reaches at least this far. It can't follow the price, or it would shrink mid-drag.
  var reach = link.price

  caption = match player.margin {
    some(margin) => leeway.describe(link, margin)
    none => Caption {
      headline: "Link {priced(link)}",
      detail: "Once the run has finished, you can see how far its price could move.",
    }
  }

  <Explanation caption={caption} shown={player.moment}/>
  <div class="controls">
    <div class="buttons">
      <PriceField
        price={link.price}
        on.enter={
          @reach = value
          board.set_price(link, value)
        }
      />
      <CloseButton/>
    </div>
    if player.margin is some(margin) {
      <PriceSlider link={link} margin={margin} reach={max(@reach, link.price)}/>
    } else {
      <button on.click={player.finish()}>"Finish the run"</button>
    }
  </div>
}

view CloseButton() {
  <button
    class="icon ghost"
    aria-label="Deselect"
    data-tip="Deselect"
    on.click={board.select(none)}
  >
    <Icon name={icons.x}/>
  </button>
}

view PriceSlider(link: Link, margin: Margin, reach: Int) {
  range = margin.range(link)
  last_accepted = if margin is :may_fall(_, _) { range.lowest - 1 } else { Int(range.highest) }
  rival_price = margin.rival()?.price else 0
  top = (max(reach, rival_price) * 3 / 2).clamp(10, max_price)
  share = ((F64(last_accepted) + 0.5) / F64(top)).clamp(-0.1, 1.1)

  <div class="slider" style.--share={share}>
    <input
      type="range"
      aria-label="Try another price"
      min="0"
      max={top}
      value={link.price}
      on.input={board.set_price(link, value)}
    />
    <div class="zones">
      <small class="cheap">
        if last_accepted == max_price {
          "always accepted"
        } else if last_accepted >= 0 {
          "accepted to {last_accepted}"
        }
      </small>
      <small class="dear">
        if last_accepted < max_price { "rejected from {last_accepted + 1}" }
      </small>
    </div>
  </div>
}
