import ./helpers { Sketch, link, links_from, links_of }
import ./kruskal

fn solve(offered: [Link]) -> Forest {
  steps = kruskal.run(offered)
  steps[steps.size - 1].forest
}

fn accepted_names(offered: [Link]) -> Set<Text> {
  Set.of(solve(offered).accepted.map(it => it.name()))
}

fn range_in(network: Str, chosen: Str) -> (Int, Int) {
  range = margin_of(link(chosen), solve(links_of(network))).range(link(chosen))
  (range.lowest, range.highest)
}

// A–B would win a tie with A–C, and B–C would lose one.
expect range_in("AB4 AC7 BC1 CD3", "AB4") == (0, 7)
expect range_in("AB4 AC7 BC1 CD3", "BC1") == (0, 6)
expect range_in("AB4 AC7 BC1 CD3", "AC7") == (4, 9999)
expect range_in("AB4 AC7 BC1 CD3", "CD3") == (0, 9999)

test "the answer holds within the range, and outside it the rival swaps places" (sketch: Sketch) {
  offered = links_from(sketch)
  before = accepted_names(offered)
  for at, chosen in offered {
    margin = margin_of(chosen, solve(offered))
    range = margin.range(chosen)
    for price in [0, 1, 2, 3, 4, 5, max_price] {
      var repriced = copy offered
      repriced[at] = Link { ..chosen, price }
      after = accepted_names(repriced)
      changed = Set.of(offered.filter(it => before.has(it.name()) != after.has(it.name())))
      if range.lowest <= price <= range.highest {
        expect changed.is_empty()
      } else {
        expect margin.rival() is some(rival) and changed == Set.of([chosen, rival])
      }
    }
  }
}
