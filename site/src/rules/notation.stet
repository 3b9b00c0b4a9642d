// A network as a short text that's safe in an address, such as "v1_A100x100_B400x100_AB30".
import ./links { Link, Price, Town, letter }
import ./network { Network, Spot, X, Y }

const version = "v1"

// This follows the price of a link that must be built. It isn't a star, which chat programs take
// for bold, or leave off the end of an address.
const tick = "m"

pub fn write(network: Network) -> Text {
  var text: Text = version
  for town in network.towns() {
    spot = network.spot(town)
    text.add("_{letter(town)}{spot.x}x{spot.y}")
  }

  for link in network.links {
    text.add("_{letter(link.a)}{letter(link.b)}{link.price}")
    if link.is_ticked { text.add(tick) }
  }

  text
}

pub fn parse(text: Str) -> Network? {
  parts = text.split('_').list()
  if parts.first() != version { return none }
  var network = Network()
  for part in parts[1..] {
    if parse_town(part) is some((town, spot)) and not network.has(town) {
      network.place(town, spot) catch _ { return none }
    } else {
      network.add_link(try parse_link(part)) catch _ { return none }
    }
  }

  network
}

fn parse_town(part: Str) -> (Town, Spot)? {
  town = try town_at(part, 0)
  (x, some(y)) = part[1..].cut('x') else return none
  (town, Spot { x: try X.of(try x.to_int()), y: try Y.of(try y.to_int()) })
}

fn parse_link(part: Str) -> Link? {
  (a, b) = (try town_at(part, 0), try town_at(part, 1))
  if a >= b { return none }
  price = try Price.of(try part[2..].trim_suffix(tick).to_int())
  Link { a, b, price, is_ticked: part.ends_with(tick) }
}

fn town_at(part: [u8], at: Int) -> Town? { Town.of(Int(try part.get(at)) - 'A') }
