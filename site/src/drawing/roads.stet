// Where each link and its price are drawn.
import ../rules/links { Link }
import ../rules/network { Network }
import ./points { Point }

const label_shares = [0.5, 0.4, 0.6, 0.3, 0.7]
const enough_room = 36.0

// The course goes from the link's first town to its second.
pub data Road { link: Link, course: List<Point>, label: Point }

// A price goes at the middle of its link, unless a town or another price is in the way.
pub fn roads_of(network: Network) -> List<Road> {
  var taken = network.towns().map(town => Point.at(network.spot(town)))
  var roads = List<Road>()
  for link in network.links {
    (from, to) = (Point.at(network.spot(link.a)), Point.at(network.spot(link.b)))
    choices = label_shares.map(share => from.toward(to, share))
    label = copy choices.min_by(choice => crowding(choice, taken)) else panic("there are choices")
    taken.push(label)
    roads.push(Road { link, course: [from, to], label })
  }

  roads
}

// How far the nearest thing reaches into the square that a price needs.
fn crowding(point: Point, taken: [Point]) -> F64 {
  var room = enough_room
  for other in taken {
    room = min(room, max((other.x - point.x).abs(), (other.y - point.y).abs()))
  }

  enough_room - room
}
