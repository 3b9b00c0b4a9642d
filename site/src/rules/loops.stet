// The loop that's the reason for rejecting a link.
import ./forest { Forest }
import ./links { Link }
import ./own_divides { comes_first, own_divide }
import ./routes { Route, is_way_round, way_round }

// The route keeps to accepted links, and makes a loop with this one, which ranks last on it.
pub spec fn is_loop_for(link: Link, route: Route, forest: Forest) -> Bool {
  is_way_round(route, link, forest.accepted)
    and every other in route.links { other.rank() < link.rank() }
}

pub fn loop_closed_by(link: Link, forest: Forest) -> Route {
  proved require forest.rejects(link)
  claim is_loop_for(link, result, forest)
  claim never panics
  claim terminates

  route = way_round(link, forest.accepted) else panic("a rejected link has a loop")
  prove every other in route.links { other.rank() < link.rank() } by {
    is_on_loop(other, route, link, forest)
    comes_first(other, link, own_divide(other, forest), forest)
  }

  route
}

// An accepted link is on a link's loop just when that link crosses its own divide.
pub proof fn is_on_loop(other: Link, route: Route, link: Link, forest: Forest) {
  require forest.accepted.has(other) and is_way_round(route, link, forest.accepted)
  claim route.links.has(other) == own_divide(other, forest).is_crossed_by(link)

  divide = own_divide(other, forest)
  at = route.links.find(other) else route.links.size

  // The route changes sides at that link, and nowhere else.
  prove every i in 0..route.links.size {
    (divide.has(route.stops[i]) != divide.has(route.stops[i + 1])) == (i == at)
  }

  prove every i in 0..route.stops.size {
    (divide.has(route.stops[i]) == divide.has(route.stops[0])) == (i <= at)
  }
}
