// Kruskal's method goes down a sorted list, and accepts each link that joins two groups.
import ./forest { Forest }
import ./links { Link, are_distinct, cheapest_first }
import ./steps { Step, has_judged, judges_each_once, solves }

pub fn run(offered: [Link]) -> List<Step> {
  proved require are_distinct(offered)
  claim solves(result, offered)
  claim judges_each_once(result)
  claim terminates

  sorted = cheapest_first(offered)
  var forest = Forest(offered)
  var steps: List<Step> = [Step(:begin, forest, sorted)]
  for at, link in sorted {
    invariant forest.offered == offered
    invariant every earlier in sorted[..at] { forest.would_loop(earlier) }
    invariant every later in sorted[at..] { not forest.accepted.has(later) }
    invariant has_judged(steps, forest, sorted[at..])

    waiting = sorted[at + 1..]
    if forest.would_loop(link) {
      steps.push(Step(:reject(link), forest, waiting))
      continue
    }

    // The link is the cheapest out of both groups, and the smaller one is easier to take in.
    town = if forest.group_of(link.b).size < forest.group_of(link.a).size { link.b } else { link.a }
    divide = forest.divide_around(town)
    forest.accept(link, town)
    steps.push(Step(:accept(link, divide), forest, waiting))
  }

  steps.push(Step(:finish, forest, []))
  steps
}
