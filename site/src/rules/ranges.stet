// How far one link's price can move, while the others stay put, before the accepted links change.
import ./divides { Divide, none_crosses }
import ./forest { Forest }
import ./links { Link, Price, max_price }
import ./loops { is_loop_for, loop_closed_by }
import ./own_divides { is_own_divide, own_divide }
import ./routes { Route }

// A link's range, as the divide or loop and the rival that set it.
pub type Range =
  // The link is accepted, and nothing else crosses its divide.
  | bridge(divide: Divide)
  // The link is accepted until it comes after the next cheapest across its divide.
  | may_rise(divide: Divide, rival: Link)
  // The link is rejected until it comes before the dearest on its loop.
  | may_fall(route: Route, rival: Link)

// The prices that give the same answer, including both ends.
pub data Bounds { lowest: Price, highest: Price }

// What a range comes to: the link's verdict, and the price beyond which that changes, if there is
// one. This is what the page puts into words.
pub type Limit =
  | always_accepted
  | accepted_up_to(highest: Price, rival: Link)
  | rejected_down_to(lowest: Price, rival: Link)
  | always_rejected(rival: Link)

pub spec fn is_range_of(link: Link, range: Range, answer: Forest) -> Bool {
  match range {
    :bridge(divide) =>
      is_own_divide(divide, link, answer) and is_alone_across(link, divide, answer.offered)
    :may_rise(divide, rival) =>
      is_own_divide(divide, link, answer) and is_runner_up(rival, link, divide, answer.offered)
    :may_fall(route, rival) => answer.rejects(link)
      and is_loop_for(link, route, answer)
      and route.links.has(rival)
      and every other in route.links { other.rank() <= rival.rank() }
  }
}

pub spec fn is_alone_across(link: Link, divide: Divide, offered: [Link]) -> Bool {
  every other in offered { other == link or not divide.is_crossed_by(other) }
}

pub spec fn is_runner_up(rival: Link, link: Link, divide: Divide, offered: [Link]) -> Bool {
  offered.has(rival) and rival != link and divide.is_crossed_by(rival) and every other in offered {
    if other != link and divide.is_crossed_by(other) { rival.rank() <= other.rank() }
  }
}

pub fn range_of(link: Link, answer: Forest) -> Range {
  require answer.offered.has(link) and answer.would_loop(link)
  claim is_range_of(link, result, answer)
  claim never panics
  claim terminates

  if not answer.accepted.has(link) {
    route = loop_closed_by(link, answer)
    rival = copy route.links.max_by(other => other.rank()) else panic("a link has two ends")
    return :may_fall(route, rival)
  }

  // No other accepted links join its ends, so taking it away does open a divide.
  prove none_crosses(answer.accepted.filter(other => other != link), own_divide(link, answer))
  divide = routes.divide_without(link, answer.accepted)
  match runner_up(link, divide, answer.offered) {
    some(rival) => :may_rise(divide, rival)
    none => :bridge(divide)
  }
}

// The cheapest of the other links across a divide.
pub fn runner_up(link: Link, divide: Divide, offered: [Link]) -> Link? {
  claim (result is none) == is_alone_across(link, divide, offered)
  claim if result is some(rival) { is_runner_up(rival, link, divide, offered) }

  others = offered.filter(other => other != link and divide.is_crossed_by(other))
  others.min_by(other => other.rank())
}

pub fn Range.rival(self) -> Link? {
  match self {
    :bridge(_) => none
    :may_rise(_, rival) | :may_fall(_, rival) => rival
  }
}

// The link is ticked, and is on no loop of ticked links, so its tick is all the reason it needs.
pub fn Range.rests_on_tick(self, link: Link) -> Bool {
  link.is_ticked and @rival()?.is_ticked != true
}

pub fn Range.bounds(self, link: Link) -> Bounds {
  claim result.lowest <= link.price <= result.highest
  claim never panics

  rival = @rival() else return Bounds { lowest: 0, highest: max_price }
  bounds_against(link, rival)
}

pub fn Range.limit(self, link: Link) -> Limit {
  Bounds { lowest, highest } = @bounds(link)
  match self {
    :may_rise(_, rival) if highest < max_price => :accepted_up_to(highest, rival)
    :may_rise(_, _) | :bridge(_) => :always_accepted
    :may_fall(_, rival) if lowest > 0 => :rejected_down_to(lowest, rival)
    :may_fall(_, rival) => :always_rejected(rival)
  }
}

pub fn Limit.is_accepted(self) -> Bool { self is :always_accepted | :accepted_up_to(_, _) }

// The highest price at which the link would be accepted, which is -1 if there's none.
pub fn Limit.last_accepted(self) -> Int {
  match self {
    :always_accepted => max_price
    :accepted_up_to(highest, _) => highest
    :rejected_down_to(lowest, _) => lowest - 1
    :always_rejected(_) => -1
  }
}

// The prices at which a link stays on the same side of its rival. Whether that includes the
// rival's own price depends on which of them wins a tie. No price gets past a tick.
fn bounds_against(link: Link, rival: Link) -> Bounds {
  claim every price: Price {
    (result.lowest <= price <= result.highest)
      == ((Link { ..link, price }.rank() < rival.rank()) == (link.rank() < rival.rank()))
  }

  if link.is_ticked != rival.is_ticked { return Bounds { lowest: 0, highest: max_price } }
  wins_tie = (link.a, link.b) < (rival.a, rival.b)
  last_winning_price = if wins_tie { Int(rival.price) } else { rival.price - 1 }
  if link.rank() < rival.rank() {
    Bounds { lowest: 0, highest: last_winning_price }
  } else {
    Bounds { lowest: last_winning_price + 1, highest: max_price }
  }
}
