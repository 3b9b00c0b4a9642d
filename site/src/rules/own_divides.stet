// Each accepted link has a divide of its own, which no other accepted link crosses. The proofs
// about loops and ranges rest on that. None of this code runs.
import ./divides { Divide, difference, is_cheapest_across, none_crosses }
import ./forest { Forest }
import ./links { Link }

pub spec fn is_own_divide(divide: Divide, link: Link, forest: Forest) -> Bool {
  forest.accepted.has(link)
    and every other in forest.accepted { divide.is_crossed_by(other) == (other == link) }
}

pub spec fn own_divide(link: Link, forest: Forest) -> Divide {
  opaque

  require forest.accepted.has(link)
  claim is_own_divide(result, link, forest)

  at = forest.accepted.find(link) else 0
  cleared_from(at + 1, forest.reasons[at], link, forest)
}

// Each later link that crosses the divide is cancelled out by the divide that justified it.
spec fn cleared_from(done: Int, divide: Divide, link: Link, forest: Forest) -> Divide {
  opaque

  require 0 <= done <= forest.accepted.size and forest.accepted[..done].has(link)
  require every i in 0..done {
    divide.is_crossed_by(forest.accepted[i]) == (forest.accepted[i] == link)
  }

  claim is_own_divide(result, link, forest)
  decreases forest.accepted.size - done

  if done == forest.accepted.size { return divide }
  if not divide.is_crossed_by(forest.accepted[done]) {
    return cleared_from(done + 1, divide, link, forest)
  }

  cleared_from(done + 1, difference(divide, forest.reasons[done]), link, forest)
}

// An accepted link comes before any other that crosses its own divide and would make a loop.
pub proof fn comes_first(link: Link, other: Link, divide: Divide, forest: Forest) {
  require is_own_divide(divide, link, forest)
  require forest.offered.has(other) and forest.would_loop(other) and divide.is_crossed_by(other)
  claim link.rank() <= other.rank()

  is_outranked_from(0, other, divide, forest)
}

// If only dearer links crossed the divide, they could all be cancelled out in the same way. That
// would leave a divide between the link's ends that no accepted link crosses.
pub proof fn is_outranked_from(done: Int, link: Link, divide: Divide, forest: Forest) {
  require 0 <= done <= forest.accepted.size
  require every i in 0..done { not divide.is_crossed_by(forest.accepted[i]) }
  require forest.offered.has(link) and forest.would_loop(link) and divide.is_crossed_by(link)
  claim any other in forest.accepted { divide.is_crossed_by(other) and other.rank() <= link.rank() }
  decreases forest.accepted.size - done

  next = forest.accepted[done]
  if not divide.is_crossed_by(next) {
    is_outranked_from(done + 1, link, divide, forest)
  } else if next.rank() > link.rank() {
    is_outranked_from(done + 1, link, difference(divide, forest.reasons[done]), forest)
  }
}

pub proof fn is_cheapest_across_own(link: Link, forest: Forest) {
  require forest.is_finished() and forest.accepted.has(link)
  claim is_cheapest_across(link, own_divide(link, forest), forest.offered)

  divide = own_divide(link, forest)
  prove every other in forest.offered {
    if divide.is_crossed_by(other) { link.rank() <= other.rank() }
  } by {
    comes_first(link, other, divide, forest)
  }
}

// The cheapest link across any divide is accepted in the end, such as the cheapest out of a town.
pub proof fn cheapest_is_accepted(link: Link, divide: Divide, forest: Forest) {
  require forest.is_finished() and is_cheapest_across(link, divide, forest.offered)
  claim forest.accepted.has(link)

  is_outranked_from(0, link, divide, forest)
}
