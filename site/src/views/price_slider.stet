import ../rules/links { Link, max_price }
import ../rules/ranges { Range }
import ../state/edits
import ../state/trial { Trial }
import ../words/range_wording

pub view PriceSlider(link: Link, range: Range, reach: Int) {
  limit = range.limit(link)
  (cheap, dear) = range_wording.zones(limit)
  rival_price = range.rival()?.price else 0
  top = (max(reach, rival_price) * 3 / 2).clamp(10, max_price)
  share = ((F64(limit.last_accepted()) + 0.5) / F64(top)).clamp(-0.1, 1.1)

  <div class="slider" style.--share={share}>
    <input
      id="tried-price"
      type="range"
      aria-label="Try another price"
      min="0"
      max={top}
      value={link.price}
      on.input={trial.try_price(value)}
    />
    <div class="zones">
      <small class="cheap">{cheap}</small>
      <small class="dear">{dear}</small>
    </div>
    if trial.current is some(tried) { <TrialChoice tried={tried}/> }
  </div>
}

// Either button goes once it's pressed, so it hands the focus back to the slider.
view TrialChoice(tried: Trial) {
  <div class="trial">
    <p>"Trying {tried.price} in place of {tried.link.price}"</p>
    <button
      class="small"
      on.click={
        Window.focus("tried-price")
        edits.keep_tried_price()
      }
    >
      "Keep this price"
    </button>
    <button
      class="small"
      on.click={
        Window.focus("tried-price")
        trial.end()
      }
    >
      "Put it back"
    </button>
  </div>
}
