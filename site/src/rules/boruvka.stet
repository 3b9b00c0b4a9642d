// Borůvka's method works in rounds. In each one, every group picks its cheapest link out.
import ./divides { Divide }
import ./forest { Forest }
import ./links { Link, Town, are_distinct, cheapest_first, max_towns }
import ./steps { Pick, Step, are_picks_for, solves }

pub fn run(offered: [Link]) -> List<Step> {
  proved require are_distinct(offered)
  claim solves(result, offered)
  claim keeps_to_picks(result)
  claim terminates

  var forest = Forest(offered)
  var steps: List<Step> = [Step(:begin, forest, [])]
  var round = 0
  while not forest.is_finished() {
    invariant keeps_to_picks(steps) and is_round_over(latest_picking(steps), forest)
    decreases forest.open_links()

    round += 1
    play_round(edit forest, edit steps, round)
  }

  steps.push(Step(:finish, forest, []))
  steps
}

fn play_round(edit forest: Forest, edit steps: List<Step>, round: Int) {
  proved require not forest.is_finished()
  proved require keeps_to_picks(steps) and is_round_over(latest_picking(steps), forest)
  claim keeps_to_picks(steps) and is_round_over(latest_picking(steps), forest)
  claim forest.offered == old forest.offered
  claim forest.open_links() < old forest.open_links()

  undecided = forest.offered.filter(link => not forest.would_loop(link))

  // The picks are accepted one at a time. If the cheapest go first, no group changes before its
  // own pick's turn, so the divide that's shown is the one that the pick was made for.
  picks = picks_of(forest).sorted_by(pick => pick.link.rank())
  steps.push(Step(:pick(round, picks), forest, []))
  spec picking = steps[steps.size - 1]
  for at, pick in picks {
    invariant keeps_to_picks(steps) and latest_picking(steps) == picking
    invariant forest.offered == old forest.offered
    invariant every earlier in 0..at { forest.accepted.has(picks[earlier].link) }
    invariant if at == 0 {
      forest == old forest
    } else {
      forest.open_links() < old forest.open_links()
    }

    invariant every other in picks {
      forest.accepted.has(other.link) or has_same_group(other.town, old forest, forest)
    }

    // The groups at both ends may have picked the same link.
    if forest.would_loop(pick.link) { continue }
    divide = forest.divide_around(pick.town)
    forest.accept(pick.link, pick.town)
    steps.push(Step(:accept(pick.link, divide), forest, []))
  }

  for link in cheapest_first(undecided) {
    invariant keeps_to_picks(steps) and latest_picking(steps) == picking

    if forest.would_loop(link) and not forest.accepted.has(link) {
      steps.push(Step(:reject(link), forest, []))
    }
  }
}

fn picks_of(forest: Forest) -> List<Pick> {
  claim are_picks_for(result, forest)

  var picks = List<Pick>()
  for town in 0..max_towns {
    invariant every pick in picks { forest.is_cheapest_out(pick.link, pick.town) }
    invariant every pick in picks { pick.town < town and forest.leaders[pick.town] == pick.town }
    invariant every later in 0..picks.size {
      every earlier in 0..later { picks[earlier].town < picks[later].town }
    }

    invariant every other: Town {
      if forest.leaders[other] < town and forest.has_way_out(other) {
        any pick in picks { pick.town == forest.leaders[other] }
      }
    }

    if forest.leaders[town] != town { continue }
    ways_out = forest.offered.filter(link => forest.leaves_group(link, town))
    if ways_out.min_by(link => link.rank()) is some(link) { picks.push(Pick { town, link }) }
  }

  picks
}

// A round accepts its picks and nothing else, each across the divide round the group that made it,
// as that group was when it picked. No other kind of step comes until they've all been accepted.
pub spec fn keeps_to_picks(steps: [Step]) -> Bool {
  step = steps.last() else return true
  earlier = steps[..steps.size - 1]
  keeps_to_picks(earlier) and match step.event {
    :accept(link, divide) => was_picked(link, divide, latest_picking(earlier))
    else => is_round_over(latest_picking(earlier), step.forest)
  }
}

spec fn latest_picking(steps: [Step]) -> Step? {
  step = try steps.last()
  if step.event is :pick(_, _) { step } else { latest_picking(steps[..steps.size - 1]) }
}

spec fn was_picked(link: Link, divide: Divide, picking: Step?) -> Bool {
  picking is some(step) and step.event is :pick(_, picks) and any pick in picks {
    pick.link == link
      and every town: Town { divide.has(town) == step.forest.are_joined(town, pick.town) }
  }
}

spec fn is_round_over(picking: Step?, forest: Forest) -> Bool {
  if picking is some(step) and step.event is :pick(_, picks) {
    every pick in picks { forest.accepted.has(pick.link) }
  }
}

spec fn has_same_group(town: Town, before: Forest, after: Forest) -> Bool {
  every other: Town {
    after.are_joined(other, town) == before.are_joined(other, town)
  }
}
