// The panel below the map, which explains the current step or whatever is selected.
import icons { Icon }
import widgets/menus
import ../rules/links { Link, Town, letter }
import ../state/board
import ../state/edits
import ../state/player
import ../state/selection
import ../state/trial
import ../words/narration { introduce, narrate, recall }
import ../words/phrases { Caption, priced }
import ../words/range_wording
import ./explanation { Explanation }
import ./price_field { PriceField }
import ./price_slider { PriceSlider }

pub view Inspector() {
  <div class="caption">
    if selection.link is some(link) {
      <LinkInspector key={link.name()} link={link}/>
    } else if selection.town is some(town) {
      <TownInspector town={town}/>
    } else {
      <Explanation caption={narrate(player.step, player.method, board.towns)} scene={player.scene}/>
    }
  </div>
}

view LinkInspector(link: Link) {
  // The slider reaches at least this far. If it followed the price, it would rescale mid-drag.
  var reach = link.price
  live real = trial.current?.link else link

  if player.range is some(range) {
    <Explanation caption={range_wording.describe(link, range)} scene={player.scene}/>
  } else if player.verdict_position is some(position) {
    <Explanation
      caption={recall(player.run, position, player.method, board.towns)}
      scene={player.scene}
    />
  } else {
    detail = "Once the run has finished, you can see how far its price could move."
    <Explanation caption={Caption { headline: "Link {priced(link)}", detail }}/>
  }
  <div class="controls for-link">
    <div class="buttons">
      <PriceField link={@real} on.enter={@reach = value}/>
      <label class="tick">
        <input type="checkbox" checked={link.is_ticked} on.change={edits.set_tick(@real, checked)}/>
        "Must be built"
      </label>
      <SelectionButtons/>
    </div>
    if player.range is some(range) {
      <PriceSlider link={link} range={range} reach={@reach}/>
    } else {
      <button on.click={player.finish()}>"Finish the run"</button>
    }
  </div>
}

view TownInspector(town: Town) {
  <Explanation caption={introduce(town, board.offered)}/>
  <div class="controls">
    <div class="buttons"><LinkMenu town={town}/><SelectionButtons/></div>
    <button on.click={player.start_prim_at(town)}>"Start Prim's method here"</button>
  </div>
}

view LinkMenu(town: Town) {
  strangers = board.towns.filter(it => it != town and board.as_drawn.link_between(town, it) is none)

  <menus.Menu class="link-menu" disabled={strangers.is_empty()}>
    view label() { "Link to…" }
    for other in strangers {
      <menus.MenuItem
        on.click={
          edits.connect(town, other)
          Window.focus("price")
        }
      >
        "Link to {letter(other)}"
      </menus.MenuItem>
    }
  </menus.Menu>
}

view SelectionButtons() {
  <button
    class="icon ghost"
    aria-label="Remove"
    data-tip="Remove"
    on.click={edits.remove_selected()}
  >
    <Icon name={icons.trash_2}/>
  </button>
  <button class="icon ghost" aria-label="Deselect" data-tip="Deselect" on.click={selection.clear()}>
    <Icon name={icons.x}/>
  </button>
}
