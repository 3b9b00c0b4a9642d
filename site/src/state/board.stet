// The network that's on the map.
import ../rules/examples { Example }

pub var network = Example.island.network()
pub live links = @network.links
pub live towns = @network.towns()
