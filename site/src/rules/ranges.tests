import ./helpers { Sketch, link, links_of, networks_with_ticks, place_of }
import ./kruskal
import ./steps { answer_of }

fn solve(offered: [Link]) -> Forest { answer_of(kruskal.run(offered)) }

// Whether each link is accepted. This shares no code with the methods, not even their ranking.
fn plain_verdicts(offered: [Link]) -> List<Bool> {
  order = List.filled_by(offered.size, at => at).sorted_by(at => place_of(offered[at]))
  var groups = List.filled_by(26, town => town)
  var verdicts = List.filled(offered.size, false)
  for at in order {
    (one, other) = (groups[offered[at].a], groups[offered[at].b])
    if one == other { continue }
    verdicts[at] = true
    groups = groups.map(group => if group == other { one } else { group })
  }

  verdicts
}

fn bounds_in(network: Str, chosen: Str) -> (Int, Int) {
  bounds = range_of(link(chosen), solve(links_of(network))).bounds(link(chosen))
  (bounds.lowest, bounds.highest)
}

// A–B would win a tie with A–C, and B–C would lose one.
expect bounds_in("AB4 AC7 BC1 CD3", "AB4") == (0, 7)
expect bounds_in("AB4 AC7 BC1 CD3", "BC1") == (0, 6)
expect bounds_in("AB4 AC7 BC1 CD3", "AC7") == (4, 9999)
expect bounds_in("AB4 AC7 BC1 CD3", "CD3") == (0, 9999)

// A rival counts even if it's free, at the top price, or goes to the last town.
expect bounds_in("AB0 AC0 BC0", "AB0") == (0, 0)
expect bounds_in("AB9999 AC1 BC1", "BC1") == (0, 9998)
expect bounds_in("XY1 XZ2 YZ5", "XY1") == (0, 5)
expect bounds_in("AB5 AZ0 BZ0", "AB5") == (1, 9999)

// A ticked link is out of reach of the rest, unless ticked links make a loop by themselves.
expect bounds_in("AB9* AC7 BC1", "AB9*") == (0, 9999)
expect bounds_in("AB9* AC7 BC1", "AC7") == (2, 9999)
expect bounds_in("AB9* AC7* BC1", "BC1") == (0, 9999)
expect bounds_in("AB9* AC7* BC1*", "AB9*") == (8, 9999)
expect bounds_in("AB9* AC7* BC1*", "AC7*") == (0, 8)

test "the answer holds within the range, and outside it the rival swaps places" (
  sketch: Sketch,
  seed: Int,
) {
  for offered in networks_with_ticks(sketch, seed) {
    (answer, before) = (solve(offered), plain_verdicts(offered))
    expect offered.map(it => answer.accepted.has(it)) == before
    for at, chosen in offered {
      range = range_of(chosen, answer)
      bounds = range.bounds(chosen)
      edges: List<Int> = [bounds.lowest - 1, bounds.lowest, bounds.highest, bounds.highest + 1]
      for price in Set.of((edges + [0, 1, 2, 3, 4, 5, max_price]).filter_map(it => Price.of(it))) {
        var repriced = copy offered
        repriced[at] = Link { ..chosen, price }
        after = plain_verdicts(repriced)
        var changed = Set<Link>()
        for i, other in offered {
          if before[i] != after[i] { changed.add(other) }
        }

        if bounds.lowest <= price <= bounds.highest {
          expect changed.is_empty()
        } else {
          expect range.rival() is some(rival) and changed == Set.of([chosen, rival])
          expect range.rival()?.is_ticked == chosen.is_ticked
        }
      }
    }
  }
}
