// Prim's method grows one tree, by the cheapest link in a priority queue of those that lead out.
import ./forest { Forest }
import ./links { Link, Town, are_distinct, cheapest_first, max_towns }
import ./steps { Step, has_judged, judges_each_once, solves }

pub fn run(offered: [Link], start: Town?) -> List<Step> {
  proved require are_distinct(offered)
  claim solves(result, offered)
  claim judges_each_once(result)
  claim terminates

  // The first tree starts at the chosen town, or else at the first town that has a link.
  claim if not offered.is_empty() { begins_at(result, start, offered) }

  var forest = Forest(offered)
  var steps: List<Step> = [Step(:begin, forest, [])]
  if start is some(chosen) and not offered.is_empty() { grow_tree(edit forest, edit steps, chosen) }

  // Each piece that has no tree yet gets one, from its first town.
  for town in 0..max_towns {
    invariant every link in offered { link.a >= town or forest.would_loop(link) }
    invariant has_judged(steps, forest, [])
    invariant if steps.size == 1 {
      (start is none or offered.is_empty())
        and every link in offered { not forest.would_loop(link) }
    } else {
      begins_at(steps, start, offered)
    }

    if offered.any(link => link.touches(town) and not forest.would_loop(link)) {
      grow_tree(edit forest, edit steps, town)
    }
  }

  steps.push(Step(:finish, forest, []))
  steps
}

fn grow_tree(edit forest: Forest, edit steps: List<Step>, root: Town) {
  proved require are_distinct(forest.offered)
  proved require has_judged(steps, forest, [])
  claim has_judged(steps, forest, [])
  claim forest.offered == old forest.offered
  claim steps.size > old steps.size and steps[old steps.size].event == :plant(root)
  claim every at in 0..old steps.size { steps[at].event == (old steps)[at].event }
  claim every link in forest.offered { not forest.leaves_group(link, root) }
  claim every link in forest.offered {
    if old forest.would_loop(link) { forest.would_loop(link) }
  }

  var queue = topped_up([], forest, root)
  steps.push(Step(:plant(root), forest, queue))
  while not queue.is_empty() {
    invariant is_queue_for(queue, forest, root)
    invariant has_judged(steps, forest, queue)
    decreases (forest.open_links(), queue.size)

    link = queue.remove(0)
    if forest.would_loop(link) {
      steps.push(Step(:reject(link), forest, queue))
      continue
    }

    divide = forest.divide_around(root)
    forest.accept(link, root)
    queue = topped_up(queue, forest, root)
    steps.push(Step(:accept(link, divide), forest, queue))
  }
}

// Adds the links that have come to lead out of the tree. The queue is a sorted list and not a
// heap, because the page shows it in order at every step.
fn topped_up(queue: [Link], forest: Forest, root: Town) -> List<Link> {
  proved require are_distinct(forest.offered) and are_distinct(queue)
  proved require every link in queue { may_wait(link, forest, root) }
  claim is_queue_for(result, forest, root)

  found = forest.offered.filter(link => forest.leaves_group(link, root) and not queue.has(link))
  cheapest_first(found + queue)
}

spec fn begins_at(steps: [Step], start: Town?, offered: [Link]) -> Bool {
  steps.size > 1 and steps[1].event is :plant(root) and match start {
    some(chosen) => root == chosen
    none => (any link in offered { link.a == root }) and every link in offered { root <= link.a }
  }
}

spec fn may_wait(link: Link, forest: Forest, root: Town) -> Bool {
  forest.offered.has(link)
    and not forest.accepted.has(link)
    and (forest.are_joined(link.a, root) or forest.are_joined(link.b, root))
}

spec fn is_queue_for(queue: [Link], forest: Forest, root: Town) -> Bool {
  are_distinct(queue)
    and (every link in queue { may_wait(link, forest, root) })
    and (every link in forest.offered {
      if forest.leaves_group(link, root) { queue.has(link) }
    })
    and every later in 0..queue.size {
      every earlier in 0..later { queue[earlier].rank() <= queue[later].rank() }
    }
}
