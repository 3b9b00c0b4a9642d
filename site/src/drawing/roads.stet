// Where each link and its price are drawn.
import ../rules/links { Link, Town }
import ../rules/network { Network }
import ../rules/routes { Route }
import ./courses { course_between }
import ./labels { Label, Obstacles, place_label }
import ./points { Point }
import ./stretches { Stretches }

// The course goes from the link's first town to its second.
pub data Road { link: Link, course: List<Point>, label: Label }

pub fn roads_of(network: Network, marker_scale: F64 = 1.0) -> List<Road> {
  towns = network.towns().map(town => Point.at(network.spot(town)))
  all_courses = network.links.map(link => {
    (from, to) = (Point.at(network.spot(link.a)), Point.at(network.spot(link.b)))
    course_between(from, to, towns.filter(town => town != from and town != to))
  })

  lines = Stretches.of(all_courses)
  var placed = List<Label>()
  var roads = List<Road>()
  for at, link in network.links {
    course = all_courses[at]
    obstacles = Obstacles { towns, lines, own_line: at, placed }
    label = place_label(link.price, course, obstacles, marker_scale)
    placed.push(label)
    roads.push(Road { link, course, label })
  }

  roads
}

pub fn road_between(one: Town, other: Town, roads: [Road]) -> read Road {
  roads.first_where(it => it.link.joins(one, other)) else panic("the towns are linked")
}

// The course of the link between two towns, in that direction.
pub fn course_from(one: Town, other: Town, roads: [Road]) -> List<Point> {
  road = road_between(one, other, roads)
  if road.link.a == one { road.course } else { road.course.reversed() }
}

// Goes along a route, and back by the link between its ends.
pub fn loop_round(route: Route, roads: [Road]) -> List<Point> {
  var outline = List<Point>()
  for i, stop in route.stops {
    course = course_from(stop, route.stops[(i + 1) % route.stops.size], roads)
    outline.extend(course[..course.size - 1])
  }

  outline
}
