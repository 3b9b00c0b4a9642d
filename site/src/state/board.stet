// The network that's on the map, and what's selected in it.
import ../rules/examples { Example }
import ../rules/links { Link, Price, Town }

pub type Selection = town(Town) | link(Town, Town)

pub var network = Example.island.network()
var selection: Selection? = none

pub live offered = @network.links
pub live towns = @network.towns()

pub live selected_link: Link? = if @selection is some(:link(a, b)) {
  @network.link_between(a, b)
} else {
  none
}

pub fn select(wanted: Selection?) { @selection = wanted }

pub fn set_price(link: Link, price: Price) { @network.set_price(link, price) }
