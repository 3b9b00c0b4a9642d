// The exchange argument. Each accepted link in turn takes the place of one of a rival's links that
// crosses its divide. That keeps the same towns joined, and never raises the price, so long as
// the rival has the ticked links, each of which just takes its own place.
part of theorems

// `rest` is what's left of the rival once the first `done` accepted links have been swapped in.
proof fn is_no_dearer_from(done: Int, forest: Forest, rest: [Link]) {
  require 0 <= done <= forest.accepted.size
  require every link in rest { forest.offered.has(link) }
  require every link in forest.offered { is_joined_by(forest.accepted[..done], rest, link) }
  claim if keeps_ticks_of(forest.accepted[done..], rest) {
    price_of(forest.accepted[done..]) <= price_of(rest)
  }

  claim rank_of(forest.accepted[done..]) <= rank_of(rest)
  claim if rank_of(forest.accepted[done..]) == rank_of(rest) {
    every link in forest.accepted[done..] { rest.has(link) }
  }

  decreases forest.accepted.size - done

  if done < forest.accepted.size {
    (kept, link) = (forest.accepted[..done], forest.accepted[done])
    at = rest.find(link) else place_for(link, forest.reasons[done], kept, rest)
    prove link.rank() <= rest[at].rank()

    // After the swap, the same towns are joined.
    prove every other in forest.offered {
      is_joined_by(kept + [link], rest.without(at), other)
    } by {
      stays_joined(other, link, kept, rest, at)
    }

    is_no_dearer_from(done + 1, forest, rest.without(at))
  }
}

spec fn keeps_ticks_of(chosen: [Link], rival: [Link]) -> Bool {
  every link in chosen {
    if link.is_ticked { rival.has(link) }
  }
}

spec fn price_of(chosen: [Link]) -> Int { chosen.sum(link => link.price) }
spec fn rank_of(chosen: [Link]) -> Int { chosen.sum(link => link.rank()) }

spec fn parts_ends(divide: Divide, kept: [Link], rest: [Link], link: Link) -> Bool {
  none_crosses(kept, divide) and none_crosses(rest, divide) and divide.is_crossed_by(link)
}

spec fn is_joined_by(kept: [Link], rest: [Link], link: Link) -> Bool {
  every divide: Divide { not parts_ends(divide, kept, rest, link) }
}

// Finds a link of the rival's that crosses the divide, and isn't needed once `link` is added.
spec fn place_for(link: Link, divide: Divide, kept: [Link], rest: [Link]) -> Int {
  opaque

  require none_crosses(kept, divide)
    and divide.is_crossed_by(link)
    and is_joined_by(kept, rest, link)
  claim 0 <= result < rest.size and divide.is_crossed_by(rest[result])
  claim is_joined_by(kept + [link], rest.without(result), rest[result])
  decreases rest.size

  prove not parts_ends(divide, kept, rest, link)

  at = rest.find_where(other => divide.is_crossed_by(other)) else return 0
  if is_joined_by(kept + [link], rest.without(at), rest[at]) { return at }
  proof is_off_the_route(link, kept, rest, at)
  next = place_for(link, divide, kept, rest.without(at))
  found = if next < at { next } else { next + 1 }
  prove every other in rest.without(at).without(next) { rest.without(found).has(other) }
  found
}

// If `link` can't stand in for a rival's link, the route between its ends doesn't use that one.
proof fn is_off_the_route(link: Link, kept: [Link], rest: [Link], at: Int) {
  require 0 <= at < rest.size and is_joined_by(kept, rest, link)
  require not is_joined_by(kept + [link], rest.without(at), rest[at])
  claim is_joined_by(kept, rest.without(at), link)

  prove every one: Divide, other: Divide {
    not (parts_ends(one, kept + [link], rest.without(at), rest[at])
      and parts_ends(other, kept, rest.without(at), link))
  } by {
    combine(one, other, link, kept, rest, at)
  }
}

proof fn combine(one: Divide, other: Divide, link: Link, kept: [Link], rest: [Link], at: Int) {
  require 0 <= at < rest.size and is_joined_by(kept, rest, link)
  claim not (parts_ends(one, kept + [link], rest.without(at), rest[at])
    and parts_ends(other, kept, rest.without(at), link))

  prove not parts_ends(difference(one, other), kept, rest, link)
}

proof fn stays_joined(other: Link, link: Link, kept: [Link], rest: [Link], at: Int) {
  require 0 <= at < rest.size and is_joined_by(kept, rest, other)
  require is_joined_by(kept + [link], rest.without(at), rest[at])
  claim is_joined_by(kept + [link], rest.without(at), other)
}
