// Says how far a link's price can move, and what happens beyond that.
import ../rules/links { Link, max_price }
import ../rules/margins { Margin }
import ./phrases { Caption, priced }

pub fn describe(link: Link, margin: Margin) -> Caption {
  range = margin.range(link)
  match margin {
    :bridge(_) =>
      always_accepted(link, "No other link crosses this divide, so nothing could take its place.")
    :may_rise(_, rival) => rising(link, rival, range.highest)
    :may_fall(_, rival) => falling(link, rival, range.lowest)
  }
}

fn always_accepted(link: Link, why: Str) -> Caption {
  Caption { tone: :accepted, headline: "{link.name()} stays accepted at any price", detail: why }
}

fn rising(link: Link, rival: Link, highest: Int) -> Caption {
  if highest == max_price {
    return always_accepted(link, "Even at the top price it would win the tie with {priced(rival)}.")
  }

  room = if highest == link.price {
    "can't rise at all"
  } else {
    "can rise by {highest - link.price}"
  }

  Caption {
    tone: :accepted,
    headline: "{link.name()} stays accepted up to {highest}",
    detail: "Its price {room}, and no fall would matter. At {highest + 1}, {priced(rival)} would "
      + "{by_tie(highest + 1, rival)}take its place.",
  }
}

fn falling(link: Link, rival: Link, lowest: Int) -> Caption {
  if lowest == 0 {
    return Caption {
      tone: :rejected,
      headline: "{link.name()} stays rejected at any price",
      detail: "Even for free it would lose the tie with {priced(rival)}.",
    }
  }

  room = if lowest == link.price {
    "can't fall at all"
  } else {
    "can fall by {link.price - lowest}"
  }

  Caption {
    tone: :rejected,
    headline: "{link.name()} stays rejected down to {lowest}",
    detail: "Its price {room}, and no rise would matter. At {lowest - 1}, it would "
      + "{by_tie(lowest - 1, rival)}replace {priced(rival)}.",
  }
}

fn by_tie(price: Int, rival: Link) -> Text {
  if price == rival.price { "win the tie and " } else { "" }
}
