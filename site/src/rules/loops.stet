// The loop that's the reason for rejecting a link.
import ./divides { Divide, joins_ends }
import ./forest { Forest }
import ./links { Link }
import ./own_divides { comes_first, own_divide }
import ./routes { Route, is_way_round, way_round }

// The route keeps to accepted links, and makes a loop with this one, which ranks last on it.
pub spec fn is_loop_for(link: Link, route: Route, forest: Forest) -> Bool {
  is_way_round(route, link, forest.accepted)
    and every other in route.links { other.rank() < link.rank() }
}

pub fn loop_closed_by(link: Link, forest: Forest) -> Route {
  proved require forest.rejects(link)
  claim is_loop_for(link, result, forest)
  claim never panics
  claim terminates

  prove joins_ends(forest.accepted, link)
  route = way_round(link, forest.accepted) else panic("a rejected link has a loop")
  prove every at in 0..route.links.size { route.links[at].rank() < link.rank() } by {
    comes_before(at, route, link, forest)
  }

  route
}

// The route crosses each of its links' own divides just once, so the rejected link crosses it too.
proof fn comes_before(at: Int, route: Route, link: Link, forest: Forest) {
  require forest.rejects(link) and is_way_round(route, link, forest.accepted)
  require 0 <= at < route.links.size
  claim route.links[at].rank() < link.rank()

  divide = own_divide(route.links[at], forest)
  prove every i in 0..route.links.size { (route.links[i] == route.links[at]) == (i == at) }
  prove every i in 0..route.links.size { divide.is_crossed_by(route.links[i]) == (i == at) }
  prove every i in 0..route.links.size {
    (divide.has(route.stops[i]) != divide.has(route.stops[i + 1])) == (i == at)
  }

  prove every i in 0..route.stops.size {
    (divide.has(route.stops[i]) == divide.has(route.stops[0])) == (i <= at)
  }

  comes_first(route.links[at], link, divide, forest)
}
