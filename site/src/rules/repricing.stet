// What a range promises about the answer that a new price would give. None of this code runs.
import ./divides { Divide, difference, is_cheapest_across, none_crosses }
import ./forest { Forest }
import ./links { Link, Price, is_replaced }
import ./loops
import ./ranges { Range, is_range_of }
import ./own_divides {
  cheapest_is_accepted, comes_first, is_cheapest_across_own, is_own_divide, own_divide,
}
import ./routes { Route }

// Reprice one link and solve again, by any method. Inside the range no verdict changes, and outside
// it just two do: the link's and its rival's.
pub proof fn range_is_exact(link: Link, range: Range, price: Price, before: Forest, after: Forest) {
  require before.is_finished() and after.is_finished()
  require is_replaced(link, Link { ..link, price }, before.offered, after.offered)

  require is_range_of(link, range, before)  // `range_of` claims this.

  spec is_inside = range.bounds(link).lowest <= price <= range.bounds(link).highest
  claim (after.accepted.has(Link { ..link, price }) == before.accepted.has(link)) == is_inside
  claim is_inside or range.rival() is some(rival) and rival != link and before.offered.has(rival)

  // No price makes a ticked link give way to one that isn't, or take its place.
  claim is_inside or range.rival()?.is_ticked == link.is_ticked
  claim every other in before.offered {
    if other != link {
      (after.accepted.has(other) == before.accepted.has(other))
        == (is_inside or range.rival() != other)
    }
  }

  // The limit that the page gives says the same.
  claim range.limit(link).is_accepted() == before.accepted.has(link)
  claim after.accepted.has(Link { ..link, price }) == (price <= range.limit(link).last_accepted())

  change = Change { link, moved: Link { ..link, price }, before, after }

  // Inside the range, the link stays on the same side of its rival.
  prove if range.rival() is some(rival) {
    is_inside == ((change.moved.rank() < rival.rank()) == (link.rank() < rival.rank()))
  }

  if range is :may_rise(divide, rival) { comes_first(link, rival, divide, before) }

  match range {
    :bridge(divide) => accepted_link_moves(change, divide, change.moved)
    :may_rise(divide, rival) =>
      accepted_link_moves(change, divide, if is_inside { change.moved } else { rival })
    :may_fall(route, rival) =>
      rejected_link_moves(change, route, rival, if is_inside { rival } else { change.moved })
  }
}

spec data Change { link: Link, moved: Link, before: Forest, after: Forest }

spec fn Change.is_repricing(self) -> Bool {
  @before.is_finished()
    and @after.is_finished()
    and @moved.a == @link.a
    and @moved.b == @link.b
    and is_replaced(@link, @moved, @before.offered, @after.offered)
}

// The new answer is the old one with `winner` in place of `loser`. They may be the same link.
spec fn Change.swaps(self, loser: Link, winner: Link) -> Bool {
  @keeps_all_but(loser) and @after.accepted.has(winner) and every other in @after.accepted {
    other == winner or (other != loser and @before.accepted.has(other))
  }
}

spec fn Change.keeps_all_but(self, loser: Link) -> Bool {
  every other in @before.accepted { other == loser or @after.accepted.has(other) }
}

// The link crosses no own divide but its own, so that's the only one where the winner can change.
proof fn accepted_link_moves(change: Change, divide: Divide, winner: Link) {
  require change.is_repricing() and is_own_divide(divide, change.link, change.before)
  require is_cheapest_across(winner, divide, change.after.offered)
  claim change.swaps(change.link, winner)

  prove every other in change.before.accepted {
    if other != change.link { change.after.accepted.has(other) }
  } by {
    stays_accepted(other, change)
  }

  is_a_swap(change, change.link, winner, divide)
}

// The link competes with its rival, across the rival's own divide.
proof fn rejected_link_moves(change: Change, route: Route, rival: Link, winner: Link) {
  require change.is_repricing() and is_range_of(change.link, :may_fall(route, rival), change.before)
  require winner == if change.moved.rank() < rival.rank() { change.moved } else { rival }
  claim change.swaps(rival, winner)

  divide = own_divide(rival, change.before)

  // The rival is on the link's loop, so the link crosses that divide.
  loops.is_on_loop(rival, route, change.link, change.before)
  is_cheapest_across_own(rival, change.before)
  cheapest_is_accepted(winner, divide, change.after)
  prove every other in change.before.accepted {
    if other != rival { change.after.accepted.has(other) }
  } by {
    loops.is_on_loop(other, route, change.link, change.before)
    if route.links.has(other) {
      outlasts_rival(other, rival, change)
    } else {
      stays_accepted(other, change)
    }
  }

  is_a_swap(change, rival, winner, divide)
}

proof fn stays_accepted(other: Link, change: Change) {
  require change.is_repricing() and change.before.accepted.has(other)
  require not own_divide(other, change.before).is_crossed_by(change.link)
  claim change.after.accepted.has(other)

  is_cheapest_across_own(other, change.before)
  cheapest_is_accepted(other, own_divide(other, change.before), change.after)
}

// The repriced link crosses both of their own divides, and so it doesn't cross the difference.
proof fn outlasts_rival(other: Link, rival: Link, change: Change) {
  require change.is_repricing() and other != rival and other.rank() <= rival.rank()
  require change.before.accepted.has(other) and change.before.accepted.has(rival)
  require own_divide(other, change.before).is_crossed_by(change.link)
  require own_divide(rival, change.before).is_crossed_by(change.link)
  claim change.after.accepted.has(other)

  is_cheapest_across_own(other, change.before)
  is_cheapest_across_own(rival, change.before)
  divide = difference(own_divide(other, change.before), own_divide(rival, change.before))
  cheapest_is_accepted(other, divide, change.after)
}

// The winner and the links that are kept join all the towns, so there's no room for another.
proof fn is_a_swap(change: Change, loser: Link, winner: Link, divide: Divide) {
  require change.is_repricing() and is_own_divide(divide, loser, change.before)
  require change.keeps_all_but(loser)
    and change.after.accepted.has(winner)
    and divide.is_crossed_by(winner)
  claim change.swaps(loser, winner)

  prove every other in change.after.accepted {
    other == winner or (other != loser and change.before.accepted.has(other))
  } by {
    own = own_divide(other, change.after)
    prove change.before.would_loop(other) and change.before.would_loop(winner)
    prove not none_crosses(change.before.accepted, own)
    prove other == winner or not none_crosses(change.before.accepted, difference(own, divide))
  }
}
