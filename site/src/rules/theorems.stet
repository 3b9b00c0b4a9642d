// What follows from a Forest's own claims. Every step of every method holds a Forest, and every
// method ends on a finished one, so these are true of all three. None of this code runs.
import ./divides { Divide, are_connected, difference, joins_ends, none_crosses, spans }
import ./forest { Forest }
import ./links { Link, Town }
import ./own_divides { is_outranked_from }

part exchange

// Accepted links never form a loop: a walk that uses none of them twice can't end where it began.
// The walk goes from stops[i] to stops[i + 1] by the accepted link at position used[i].
pub proof fn has_no_loop(forest: Forest, stops: [Town], used: [Size]) {
  require used.size > 0 and stops.size == used.size + 1
  require every i, at in used {
    at < forest.accepted.size and forest.accepted[at].joins(stops[i], stops[i + 1])
  }

  require every later in 0..used.size {
    every earlier in 0..later { used[earlier] != used[later] }
  }

  claim stops[0] != stops[used.size]

  newest = position_of_largest(used)
  divide = forest.reasons[used[newest]]

  // The walk crosses its newest link's divide just once.
  prove every i in 0..used.size {
    (divide.has(stops[i]) != divide.has(stops[i + 1])) == (i == newest)
  }

  // So it ends on the other side.
  prove every i in 0..stops.size {
    (divide.has(stops[i]) == divide.has(stops[0])) == (i <= newest)
  }
}

spec fn position_of_largest(numbers: [Size]) -> Int {
  require numbers.size > 0
  claim 0 <= result < numbers.size and every number in numbers { number <= numbers[result] }

  last = numbers.size - 1
  if last == 0 { return 0 }
  best = position_of_largest(numbers[..last])
  if numbers[last] > numbers[best] { last } else { best }
}

// A finished forest has one tree for each piece of the network.
pub proof fn has_a_tree_for_each_piece(forest: Forest, one: Town, other: Town) {
  require forest.is_finished()
  claim forest.are_joined(one, other) == are_connected(forest.offered, one, other)
  claim forest.are_joined(one, other) == are_connected(forest.accepted, one, other)

  prove none_crosses(forest.offered, forest.divide_around(one))
}

// The total is what the accepted links cost, and no other choice that includes the ticked links
// joins the same towns for less. It needn't even include a ticked link that was rejected.
pub proof fn is_cheapest(forest: Forest, rival: [Link]) {
  require forest.is_finished()
  require (every link in rival { forest.offered.has(link) }) and spans(rival, forest.offered)
  claim forest.total() == price_of(forest.accepted)
  claim if keeps_ticks_of(forest.accepted, rival) {
    forest.total() <= rival.sum(link => link.price)
  }

  is_no_dearer_from(0, forest, rival)
}

// A ticked link is accepted whatever it costs, unless other ticked links that are accepted already
// join its ends.
pub proof fn ticked_is_accepted(forest: Forest, link: Link) {
  require forest.is_finished() and forest.offered.has(link) and link.is_ticked
  claim forest.accepted.has(link)
    or joins_ends(forest.accepted.filter(other => other.is_ticked), link)

  prove every divide: Divide {
    if divide.is_crossed_by(link) {
      any other in forest.accepted { other.is_ticked and divide.is_crossed_by(other) }
    }
  } by {
    is_outranked_from(0, link, divide, forest)
  }
}

// However two forests were grown, they end with the same links and the same total.
pub proof fn all_agree(one: Forest, other: Forest) {
  require one.offered == other.offered and one.is_finished() and other.is_finished()
  claim one.total() == other.total()
  claim every link in one.offered { one.accepted.has(link) == other.accepted.has(link) }

  is_no_dearer_from(0, one, other.accepted)
  is_no_dearer_from(0, other, one.accepted)
}
