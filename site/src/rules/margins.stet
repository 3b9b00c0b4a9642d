// How far one link's price can move, while the others stay put, before the accepted links change.
import ./divides { Divide }
import ./forest { Forest }
import ./links { Link, Price, max_price }
import ./routes { Route }

pub type Margin =
  // The link is accepted, and nothing else crosses its divide.
  | bridge(divide: Divide)
  // The link is accepted until it comes after the next cheapest across its divide.
  | may_rise(divide: Divide, rival: Link)
  // The link is rejected until it comes before the dearest on its loop.
  | may_fall(route: Route, rival: Link)

// The prices that give the same answer, including both ends.
pub data Range { lowest: Price, highest: Price }

pub fn margin_of(link: Link, answer: Forest) -> Margin {
  if not answer.accepted.has(link) {
    route = routes.way_round(link, answer.accepted) else panic("the forest isn't finished")
    rival = copy route.links.max_by(other => other.rank()) else panic("a link has two ends")
    return :may_fall(route, rival)
  }

  divide = routes.divide_without(link, answer.accepted)
  match runner_up(link, divide, answer.offered) {
    some(rival) => :may_rise(divide, rival)
    none => :bridge(divide)
  }
}

// The cheapest of the other links across a divide.
pub fn runner_up(link: Link, divide: Divide, offered: [Link]) -> Link? {
  others = offered.filter(other => other != link and divide.is_crossed_by(other))
  others.min_by(other => other.rank())
}

pub fn Margin.rival(self) -> Link? {
  match self {
    :bridge(_) => none
    :may_rise(_, rival) | :may_fall(_, rival) => rival
  }
}

pub fn Margin.range(self, link: Link) -> Range {
  rival = @rival() else return Range { lowest: 0, highest: max_price }
  range_against(link, rival)
}

// The prices at which a link stays on the same side of its rival. Whether that includes the
// rival's own price depends on which of them wins a tie.
fn range_against(link: Link, rival: Link) -> Range {
  claim every price: Price {
    (result.lowest <= price <= result.highest)
      == ((Link { ..link, price }.rank() < rival.rank()) == (link.rank() < rival.rank()))
  }

  wins_tie = (link.a, link.b) < (rival.a, rival.b)
  last_winning_price = if wins_tie { Int(rival.price) } else { rival.price - 1 }
  if link.rank() < rival.rank() {
    Range { lowest: 0, highest: last_winning_price }
  } else {
    Range { lowest: last_winning_price + 1, highest: max_price }
  }
}
