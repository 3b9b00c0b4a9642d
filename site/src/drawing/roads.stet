// Where each link and its price are drawn.
import ../rules/links { Link, Town }
import ../rules/network { Network }
import ../rules/routes { Route }
import ./courses { course_between }
import ./points { Point, length_of, point_along }

const label_shares = [0.5, 0.4, 0.6, 0.3, 0.7]
const enough_room = 36.0

// The course goes from the link's first town to its second.
pub data Road { link: Link, course: List<Point>, label: Point }

// A price goes at the middle of its link, unless a town or another price is in the way.
pub fn roads_of(network: Network) -> List<Road> {
  towns = network.towns().map(town => Point.at(network.spot(town)))
  var taken = copy towns
  var roads = List<Road>()
  for link in network.links {
    (from, to) = (Point.at(network.spot(link.a)), Point.at(network.spot(link.b)))
    course = course_between(from, to, towns.filter(town => town != from and town != to))
    choices = label_shares.map(share => point_along(course, share * length_of(course)))
    label = copy choices.min_by(choice => crowding(choice, taken)) else panic("there are choices")
    taken.push(label)
    roads.push(Road { link, course, label })
  }

  roads
}

// The course of the link between two towns, in that direction.
pub fn course_from(one: Town, other: Town, roads: [Road]) -> List<Point> {
  road = roads.first_where(it => it.link.joins(one, other)) else panic("the towns are linked")
  if road.link.a == one { road.course } else { road.course.reversed() }
}

// Goes along a route, and back by the link between its ends.
pub fn loop_round(route: Route, roads: [Road]) -> List<Point> {
  var outline = List<Point>()
  for i, stop in route.stops {
    course = course_from(stop, route.stops[(i + 1) % route.stops.size], roads)
    outline.extend(course[..course.size - 1])
  }

  outline
}

// How far the nearest thing reaches into the square that a price needs.
fn crowding(point: Point, taken: [Point]) -> F64 {
  var room = enough_room
  for other in taken {
    room = min(room, max((other.x - point.x).abs(), (other.y - point.y).abs()))
  }

  enough_room - room
}
