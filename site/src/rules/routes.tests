import ./helpers { Sketch, link, links_of, networks_with_ticks }
import ./methods { Method }

expect way_round(link("AD9"), links_of("CD1 BE1 AB1 BC1"))?.links == links_of("AB1 BC1 CD1")
expect way_round(link("AD9"), links_of("AB1 CD1")) is none

test "a rejected link closes a loop on which it comes last" (
  sketch: Sketch,
  seed: Int,
  start: Town,
) {
  for offered in networks_with_ticks(sketch, seed) {
    for step in Method.all.flat_map(method => method.run(offered, start)) {
      :reject(rejected) = step.event else continue
      route = way_round(rejected, step.forest.accepted) else panic("there's no loop")
      expect route.stops.size >= 3 and Set.of(route.stops).size == route.stops.size
      expect route.links.all(other => other.rank() < rejected.rank())
    }
  }
}
