// Borůvka's method works in rounds. In each one, every group picks its cheapest link out.
import ./forest { Forest }
import ./links { Link, Town, are_distinct, cheapest_first, max_towns }
import ./steps { Pick, Step, solves }

pub fn run(offered: [Link]) -> List<Step> {
  proved require are_distinct(offered)
  claim solves(result, offered)
  claim terminates

  var forest = Forest(offered)
  var steps: List<Step> = [Step(:begin, forest, [])]
  var round = 0
  while not forest.is_finished() {
    decreases forest.open_links()

    round += 1
    play_round(edit forest, edit steps, round)
  }

  steps.push(Step(:finish, forest, []))
  steps
}

fn play_round(edit forest: Forest, edit steps: List<Step>, round: Int) {
  proved require not forest.is_finished()
  claim forest.offered == old forest.offered
  claim forest.open_links() < old forest.open_links()

  undecided = forest.offered.filter(link => not forest.would_loop(link))

  // The picks are accepted one at a time. If the cheapest go first, no group changes before its
  // own pick's turn, so the divide that's shown is the one that the pick was made for.
  picks = picks_of(forest).sorted_by(pick => pick.link.rank())
  steps.push(Step(:pick(round, picks), forest, []))
  for at, pick in picks {
    invariant if at == 0 {
      forest == old forest
    } else {
      forest.open_links() < old forest.open_links()
    }

    invariant every other in picks { forest.would_loop(other.link) or is_best(other, forest) }

    // The groups at both ends may have picked the same link.
    if forest.would_loop(pick.link) { continue }
    divide = forest.divide_around(pick.town)
    forest.accept(pick.link, pick.town)
    steps.push(Step(:accept(pick.link, divide), forest, []))
  }

  for link in cheapest_first(undecided) {
    if forest.would_loop(link) and not forest.accepted.has(link) {
      steps.push(Step(:reject(link), forest, []))
    }
  }
}

fn picks_of(forest: Forest) -> List<Pick> {
  claim every pick in result { is_best(pick, forest) }
  claim result.is_empty() == forest.is_finished()

  var picks = List<Pick>()
  for town in 0..max_towns {
    if forest.leaders[town] != town { continue }
    ways_out = forest.offered.filter(link => forest.leaves_group(link, town))
    if ways_out.min_by(link => link.rank()) is some(link) { picks.push(Pick { town, link }) }
  }

  picks
}

spec fn is_best(pick: Pick, forest: Forest) -> Bool { forest.is_cheapest_out(pick.link, pick.town) }
