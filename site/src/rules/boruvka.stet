// Borůvka's method works in rounds. In each one, every group picks its cheapest link out.
import ./divides { Divide }
import ./forest { Forest }
import ./links { Link, Town, are_distinct, cheapest_first, max_towns }
import ./steps { Pick, Step, are_picks_for, has_judged, judges_each_once, solves }

pub fn run(offered: [Link]) -> List<Step> {
  proved require are_distinct(offered)
  claim solves(result, offered)
  claim judges_each_once(result)
  claim keeps_to_picks(result)
  claim terminates

  var forest = Forest(offered)
  var steps: List<Step> = [Step(:begin, forest, [])]
  var round = 0
  while not forest.is_finished() {
    invariant keeps_to_picks(steps) and is_round_over(latest_picking(steps), forest)
    invariant forest.offered == offered and has_judged(steps, forest, [])
    decreases forest.open_links()

    round += 1
    play_round(edit forest, edit steps, round)
  }

  steps.push(Step(:finish, forest, []))
  steps
}

fn play_round(edit forest: Forest, edit steps: List<Step>, round: Int) {
  proved require not forest.is_finished()
  proved require keeps_to_picks(steps) and is_round_over(latest_picking(steps), forest)
  proved require are_distinct(forest.offered) and has_judged(steps, forest, [])
  claim has_judged(steps, forest, [])
  claim keeps_to_picks(steps) and is_round_over(latest_picking(steps), forest)
  claim forest.offered == old forest.offered
  claim forest.open_links() < old forest.open_links()

  undecided = undecided_in(forest)
  picks = make_picks(forest, edit steps, round)
  accept_picks(edit forest, edit steps, picks, proof_only(undecided))
  reject_loops(forest, edit steps, undecided)
}

// The picks are accepted one at a time. If the cheapest go first, no group changes before its own
// pick's turn, so the divide that's shown is the one that the pick was made for.
fn make_picks(forest: Forest, edit steps: List<Step>, round: Int) -> List<Pick> {
  proved require keeps_to_picks(steps) and is_round_over(latest_picking(steps), forest)
  proved require has_judged(steps, forest, [])
  claim has_judged(steps, forest, []) and keeps_to_picks(steps)
  claim has_picked(latest_picking(steps), result, forest)

  picks = picks_of(forest).sorted_by(pick => pick.link.rank())
  steps.push(Step(:pick(round, picks), forest, []))
  picks
}

fn accept_picks(
  edit forest: Forest,
  edit steps: List<Step>,
  picks: [Pick],
  due: ProofOnly<List<Link>>,
) {
  proved require keeps_to_picks(steps) and has_picked(latest_picking(steps), picks, forest)
  proved require has_judged(steps, forest, due)
  proved require every link in forest.offered { forest.would_loop(link) or due.has(link) }
  claim keeps_to_picks(steps) and is_round_over(latest_picking(steps), forest)
  claim has_judged(steps, forest, due) and forest.offered == old forest.offered
  claim picks.is_empty() or forest.open_links() < old forest.open_links()

  for at, pick in picks {
    invariant keeps_to_picks(steps) and latest_picking(steps) == latest_picking(old steps)
    invariant has_judged(steps, forest, due)
    invariant every link in forest.offered { forest.would_loop(link) or due.has(link) }
    invariant forest.offered == old forest.offered
    invariant every earlier in 0..at { forest.accepted.has(picks[earlier].link) }
    invariant if at == 0 {
      forest == old forest
    } else {
      forest.open_links() < old forest.open_links()
    }

    invariant every other in picks {
      forest.accepted.has(other.link) or has_same_group(other.town, old forest, forest)
    }

    // The groups at both ends may have picked the same link.
    if forest.would_loop(pick.link) { continue }
    divide = forest.divide_around(pick.town)
    forest.accept(pick.link, pick.town)
    steps.push(Step(:accept(pick.link, divide), forest, []))
  }
}

fn reject_loops(forest: Forest, edit steps: List<Step>, undecided: [Link]) {
  proved require are_distinct(undecided) and every link in undecided { forest.offered.has(link) }
  proved require keeps_to_picks(steps) and is_round_over(latest_picking(steps), forest)
  proved require has_judged(steps, forest, undecided)
  claim keeps_to_picks(steps) and is_round_over(latest_picking(steps), forest)
  claim has_judged(steps, forest, [])

  for at, link in undecided {
    invariant has_judged(steps, forest, undecided[at..])
    invariant keeps_to_picks(steps) and latest_picking(steps) == latest_picking(old steps)

    if forest.would_loop(link) and not forest.accepted.has(link) {
      steps.push(Step(:reject(link), forest, []))
    }
  }
}

fn undecided_in(forest: Forest) -> List<Link> {
  proved require are_distinct(forest.offered)
  claim are_distinct(result) and every link in result { forest.offered.has(link) }
  claim every link in forest.offered { result.has(link) != forest.would_loop(link) }

  cheapest_first(forest.offered.filter(link => not forest.would_loop(link)))
}

fn picks_of(forest: Forest) -> List<Pick> {
  claim are_picks_for(result, forest)

  var picks = List<Pick>()
  for town in 0..max_towns {
    invariant every pick in picks { pick.town < town and forest.leaders[pick.town] == pick.town }

    invariant every other: Town {
      if forest.leaders[other] < town and forest.has_way_out(other) {
        any pick in picks { pick.town == forest.leaders[other] }
      }
    }

    if forest.leaders[town] != town { continue }
    ways_out = forest.offered.filter(link => forest.leaves_group(link, town))
    if ways_out.min_by(link => link.rank()) is some(link) { picks.push(Pick { town, link }) }
  }

  picks
}

// A round accepts its picks and nothing else, each across the divide round the group that made it,
// as that group was when it picked. No other kind of step comes until they've all been accepted.
pub spec fn keeps_to_picks(steps: [Step]) -> Bool {
  step = steps.last() else return true
  earlier = steps[..steps.size - 1]
  keeps_to_picks(earlier) and match step.event {
    :accept(link, divide) => was_picked(link, divide, latest_picking(earlier))
    else => is_round_over(latest_picking(earlier), step.forest)
  }
}

spec fn latest_picking(steps: [Step]) -> Step? {
  step = try steps.last()
  if step.event is :pick(_, _) { step } else { latest_picking(steps[..steps.size - 1]) }
}

spec fn has_picked(picking: Step?, picks: [Pick], forest: Forest) -> Bool {
  picking is some(step)
    and step.event is :pick(_, made)
    and made == picks
    and step.forest == forest
    and are_picks_for(picks, forest)
    and every later in 0..picks.size {
      every earlier in 0..later { picks[earlier].link.rank() <= picks[later].link.rank() }
    }
}

spec fn was_picked(link: Link, divide: Divide, picking: Step?) -> Bool {
  picking is some(step) and step.event is :pick(_, picks) and any pick in picks {
    pick.link == link
      and every town: Town { divide.has(town) == step.forest.are_joined(town, pick.town) }
  }
}

spec fn is_round_over(picking: Step?, forest: Forest) -> Bool {
  if picking is some(step) and step.event is :pick(_, picks) {
    every pick in picks { forest.accepted.has(pick.link) }
  }
}

spec fn has_same_group(town: Town, before: Forest, after: Forest) -> Bool {
  every other: Town {
    after.are_joined(other, town) == before.are_joined(other, town)
  }
}
