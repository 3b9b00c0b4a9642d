// Walks along the accepted links, to find the loop or the divide that goes with a link.
import ./divides { Divide, are_connected, joins_ends, none_crosses }
import ./links { Link, Town, max_towns }

// links[i] goes from stops[i] to stops[i + 1], and the route comes to no town twice.
pub type Route {
  pub readonly stops: List<Town>,
  pub readonly links: List<Link>,
  pub readonly end: Town,
}
  claim @stops.size == @links.size + 1 and @stops[@links.size] == @end
  claim every i, link in @links { link.joins(@stops[i], @stops[i + 1]) }
  claim every later in 0..@stops.size {
    every earlier in 0..later { @stops[earlier] != @stops[later] }
  }

// The route goes from one end of the link to the other, and keeps to the links in `along`.
pub spec fn is_way_round(route: Route, link: Link, along: [Link]) -> Bool {
  is_route_from(link.a, route, along) and route.end == link.b
}

// The route that already joins a link's ends, and with which it would make a loop.
pub fn way_round(link: Link, accepted: [Link]) -> Route? {
  claim (result is not none) == joins_ends(accepted, link)
  claim if result is some(route) { is_way_round(route, link, accepted) }
  claim never panics
  claim terminates

  search = search_from(link.a, accepted)
  search.routes.first_where(route => route.end == link.b)
}

// The divide that opens if an accepted link is taken away, with the smaller half inside.
pub fn divide_without(link: Link, accepted: [Link]) -> Divide {
  claim every other in accepted { other == link or not result.is_crossed_by(other) }
  claim result.is_crossed_by(link) or joins_ends(accepted.filter(other => other != link), link)
  claim never panics
  claim terminates

  others = accepted.filter(other => other != link)
  (near, far) = (search_from(link.a, others), search_from(link.b, others))
  if far.routes.size < near.routes.size { far.reached } else { near.reached }
}

// One route to each town that has been reached.
type Search { routes: List<Route>, reached: Divide }
  claim every route in @routes { @reached.inside[route.end] }
  claim every town in 0..max_towns {
    if @reached.inside[town] {
      any route in @routes { route.end == town }
    }
  }
  claim every route in @routes {
    every stop in route.stops { @reached.inside[stop] }
  }
  claim @routes.size == @reached.inside.count(it => it)

fn Search.new(start: Town) -> Search {
  var inside = [false; max_towns]
  inside[start] = true
  Search { routes: [Route { stops: [start], links: [], end: start }], reached: Divide { inside } }
}

// Goes on from the end of a route, if the link leads from there to a new town.
fn Search.follow(edit self, from: Int, link: Link) {
  proved require 0 <= from < @routes.size
  spec before = old @routes[from]
  claim @routes.size >= old @routes.size and every i, route in old @routes { @routes[i] == route }
  claim every town in 0..max_towns {
    if old @reached.inside[town] { @reached.inside[town] }
  }

  claim if link.touches(before.end) { @reached.has(link.a) and @reached.has(link.b) }
  claim every i in old @routes.size..@routes.size {
    @routes[i].stops[0] == before.stops[0]
      and @routes[i].links == before.links + [link]
      and link.joins(before.end, @routes[i].end)
  }

  claim never panics

  route = @routes[from]
  next = if link.a == route.end { link.b } else { link.a }
  if not link.touches(route.end) or @reached.has(next) { return }
  longer = Route { stops: route.stops + [next], links: route.links + [link], end: next }
  @routes.push(longer)
  @reached.inside[next] = true
}

// Finds a route to each town that can be reached.
fn search_from(start: Town, along: [Link]) -> Search {
  claim is_search_from(start, result, along) and none_crosses(along, result.reached)
  claim never panics
  claim terminates

  var search = Search(start)
  var explored = 0
  while explored < search.routes.size {
    invariant 0 <= explored <= search.routes.size
    invariant is_search_from(start, search, along)
    invariant every i in 0..explored {
      leads_nowhere_new(search.routes[i].end, along, search.reached)
    }

    decreases max_towns - explored

    for at, link in along {
      invariant leads_nowhere_new(search.routes[explored].end, along[..at], search.reached)

      search.follow(explored, link)
    }

    explored += 1
  }

  search
}

spec fn is_search_from(start: Town, search: Search, along: [Link]) -> Bool {
  search.reached.has(start) and every route in search.routes {
    is_route_from(start, route, along) and are_connected(along, start, route.end)
  }
}

spec fn leads_nowhere_new(town: Town, along: [Link], reached: Divide) -> Bool {
  every link in along {
    if link.touches(town) { reached.has(link.a) and reached.has(link.b) }
  }
}

spec fn is_route_from(start: Town, route: Route, along: [Link]) -> Bool {
  route.stops[0] == start and every link in route.links { along.has(link) }
}
