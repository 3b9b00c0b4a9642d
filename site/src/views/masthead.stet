import icons { Icon }
import widgets/menus
import ../rules/examples { Example }
import ../rules/invent
import ../rules/network { Network }
import ../state/board
import ../state/gestures
import ../state/player
import ../state/sharing
import ./help { Help }
import ./map_box { MapBox }

var last_opened: Network? = none

pub view Masthead() {
  var shows_box = false
  var shows_help = false

  <header class="masthead">
    <h1>"Cheapest Way to Connect"</h1>
    <menus.Menu class="ghost" aria-label="New map">
      view label() {
        <Icon name={icons.map}/><span class="wide-only">"New map"</span>
      }
      <menus.MenuItem on.click={open(Network())}>"Blank"</menus.MenuItem>
      <menus.MenuItem on.click={open(invent.random_network(Random.below(1 << 30)))}>
        "Random"
      </menus.MenuItem>
      <hr/>
      for example in Example.all {
        <menus.MenuItem on.click={open(example.network())}>{example.title}</menus.MenuItem>
      }
    </menus.Menu>
    <button class="ghost type-the-map" aria-label="Type the map" on.click={@shows_box = true}>
      <Icon name={icons.keyboard}/><span class="wide-only">"Type the map"</span>
    </button>
    <button class="ghost" aria-label="Share" on.click={sharing.copy_address()}>
      <Icon name={icons.link}/><span class="wide-only">"Share"</span>
    </button>
    <button class="ghost" aria-label="Help" on.click={@shows_help = true}>
      <Icon name={icons.info}/><span class="wide-only">"Help"</span>
    </button>
    if @shows_box { <MapBox on.close={@shows_box = false}/> }
    if @shows_help { <Help on.close={@shows_help = false}/> }
  </header>
}

// A map that's still just as New map made it has none of the student's work in it.
fn is_ready_made(network: Network) -> Bool {
  network.towns().is_empty()
    or @last_opened == network
    or Example.all.any(it => it.network() == network)
}

action open(network: Network) {
  skip if running

  if not is_ready_made(board.settled) and not await board.may_replace("Open a new map?") { return }
  @last_opened = network
  gestures.choose(:draw)
  board.replace_with(network)
  player.begin_new_map()
}
