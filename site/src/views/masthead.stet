import icons { Icon }
import widgets/menus
import ../rules/examples { Example }
import ../rules/invent
import ../rules/network { Network }
import ../state/new_maps
import ../state/sharing
import ./help { Help }
import ./map_box { MapBox }

pub view Masthead() {
  var shows_box = false
  var shows_help = false

  <header class="masthead">
    <h1>"Cheapest Way to Connect"</h1>
    <menus.Menu class="ghost" aria-label="New map">
      view label() {
        <Icon name={icons.map}/><span class="wide-only">"New map"</span>
      }
      <menus.MenuItem on.click={new_maps.open_ready_made(Network())}>"Blank"</menus.MenuItem>
      <menus.MenuItem
        on.click={new_maps.open_ready_made(invent.random_network(Random.below(1 << 30)))}
      >
        "Random"
      </menus.MenuItem>
      <hr/>
      for example in Example.all {
        <menus.MenuItem on.click={new_maps.open_ready_made(example.network())}>
          {example.title}
        </menus.MenuItem>
      }
    </menus.Menu>
    <button class="ghost type-the-map" aria-label="Type the map" on.click={@shows_box = true}>
      <Icon name={icons.keyboard}/><span class="wide-only">"Type the map"</span>
    </button>
    <button class="ghost" aria-label="Share" on.click={sharing.copy_address()}>
      <Icon name={icons.link}/><span class="wide-only">"Share"</span>
    </button>
    <button class="ghost" aria-label="Help" on.click={@shows_help = true}>
      <Icon name={icons.info}/><span class="wide-only">"Help"</span>
    </button>
    if @shows_box { <MapBox on.close={@shows_box = false}/> }
    if @shows_help { <Help on.close={@shows_help = false}/> }
  </header>
}
