// Says how far a link's price can move, and what happens beyond that.
import ../rules/links { Link, max_price }
import ../rules/ranges { Range }
import ./phrases { Caption, priced }

pub fn describe(link: Link, range: Range) -> Caption {
  if range.rests_on_tick(link) {
    return always_accepted(link, "It must be built, so nothing could take its place.")
  }

  bounds = range.bounds(link)
  match range {
    :bridge(_) =>
      always_accepted(link, "No other link crosses this divide, so nothing could take its place.")
    :may_rise(_, rival) => rising(link, rival, bounds.highest)
    :may_fall(_, rival) => falling(link, rival, bounds.lowest)
  }
}

fn always_accepted(link: Link, why: Str) -> Caption {
  Caption { tone: :accepted, headline: "{link.name()} stays accepted at any price", detail: why }
}

fn rising(link: Link, rival: Link, highest: Int) -> Caption {
  if highest == max_price {
    why = "Even at the top price it would win the tie with {priced(rival)}."
    return always_accepted(link, "{loop_of_ticks(link)}{why}")
  }

  room = if highest == link.price {
    "can't rise at all"
  } else {
    "can rise by {highest - link.price}"
  }

  Caption {
    tone: :accepted,
    headline: "{link.name()} stays accepted up to {highest}",
    detail: "{loop_of_ticks(link)}Its price {room}, and no fall would matter. "
      + "At {highest + 1}, {priced(rival)} would {by_tie(highest + 1, rival)}take its place.",
  }
}

fn falling(link: Link, rival: Link, lowest: Int) -> Caption {
  if lowest == 0 {
    why = if rival.is_ticked and not link.is_ticked {
      "Every other link on its loop must be built, so there's none that it could replace."
    } else {
      "Even for free it would lose the tie with {priced(rival)}."
    }

    return Caption {
      tone: :rejected,
      headline: "{link.name()} stays rejected at any price",
      detail: "{loop_of_ticks(link)}{why}",
    }
  }

  room = if lowest == link.price {
    "can't fall at all"
  } else {
    "can fall by {link.price - lowest}"
  }

  Caption {
    tone: :rejected,
    headline: "{link.name()} stays rejected down to {lowest}",
    detail: "{loop_of_ticks(link)}Its price {room}, and no rise would matter. "
      + "At {lowest - 1}, it would {by_tie(lowest - 1, rival)}replace {priced(rival)}.",
  }
}

// That's the only way for a ticked link's price to matter.
fn loop_of_ticks(link: Link) -> Text {
  if link.is_ticked {
    "It's on a loop of ticked links, which can't all be accepted. "
  } else {
    ""
  }
}

fn by_tie(price: Int, rival: Link) -> Text {
  if price == rival.price { "win the tie and " } else { "" }
}
