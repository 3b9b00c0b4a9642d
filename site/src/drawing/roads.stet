// Where each link and its price are drawn.
import ../rules/links { Link }
import ../rules/network { Network }
import ./points { Point }

const label_shares = [0.5, 0.4, 0.6, 0.3, 0.7]
const enough_room = 44.0

pub data Road { link: Link, from: Point, to: Point, label: Point }

// A price goes at the middle of its link, unless a town or another price is in the way.
pub fn roads_of(network: Network) -> List<Road> {
  var taken = network.towns().map(town => Point.at(network.spot(town)))
  var roads = List<Road>()
  for link in network.links {
    (from, to) = (Point.at(network.spot(link.a)), Point.at(network.spot(link.b)))
    choices = label_shares.map(share => from.toward(to, share))
    label = choices.first_where(choice => is_clear(choice, taken)) else choices[0]
    taken.push(label)
    roads.push(Road { link, from, to, label })
  }

  roads
}

fn is_clear(point: Point, taken: [Point]) -> Bool {
  taken.all(other => other.distance_to(point) >= enough_room)
}
