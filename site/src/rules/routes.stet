// Walks along the accepted links, to find the loop or the divide that goes with a link.
import ./divides { Divide }
import ./links { Link, Town, max_towns }

// links[i] goes from stops[i] to stops[i + 1].
pub data Route { stops: List<Town>, links: List<Link> }

// The route that already joins a link's ends, and with which it would make a loop.
pub fn way_round(link: Link, accepted: [Link]) -> Route? {
  claim if result is some(route) {
    is_route_from(link.a, route, accepted) and route.stops.last() == link.b
  }

  routes_from(link.a, accepted).first_where(route => route.end() == link.b)
}

// The divide that opens if an accepted link is taken away, with the smaller half inside.
pub fn divide_without(link: Link, accepted: [Link]) -> Divide {
  others = accepted.filter(other => other != link)
  (near, far) = (routes_from(link.a, others), routes_from(link.b, others))
  var inside = [false; max_towns]
  for route in if far.size < near.size { far } else { near } { inside[route.end()] = true }
  Divide { inside }
}

fn Route.end(self) -> Town { @stops[@stops.size - 1] }

// A route to each town that can be reached.
fn routes_from(start: Town, along: [Link]) -> List<Route> {
  claim every route in result { is_route_from(start, route, along) }

  var routes: List<Route> = [Route { stops: [start], links: [] }]
  var explored = 0
  while explored < routes.size {
    route = copy routes[explored]
    explored += 1
    for link in along {
      next = if link.a == route.end() { link.b } else { link.a }
      if link.touches(route.end()) and not routes.any(known => known.end() == next) {
        routes.push(Route { stops: route.stops + [next], links: route.links + [link] })
      }
    }
  }

  routes
}

pub spec fn is_route_from(start: Town, route: Route, along: [Link]) -> Bool {
  route.stops.size == route.links.size + 1
    and route.stops[0] == start
    and every i, link in route.links {
      along.has(link) and link.joins(route.stops[i], route.stops[i + 1])
    }
}
