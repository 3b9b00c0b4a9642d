// Says how far a link's price can move, and what happens beyond that.
import ../rules/links { Link }
import ../rules/ranges { Limit, Range }
import ./phrases { Caption, priced }

// For the table of ranges, beside the verdict.
pub fn in_brief(limit: Limit) -> Text {
  match limit {
    :always_accepted | :always_rejected(_) => "any"
    :accepted_up_to(highest, _) => "up to {highest}"
    :rejected_down_to(lowest, _) => "down to {lowest}"
  }
}

// For the cheap and the dear end of the slider.
pub fn zones(limit: Limit) -> (Text, Text) {
  last = limit.last_accepted()
  match limit {
    :always_accepted => ("always accepted", "")
    :always_rejected(_) => ("", "rejected from 0")
    else => ("accepted to {last}", "rejected from {last + 1}")
  }
}

pub fn describe(link: Link, range: Range) -> Caption {
  match range.limit(link) {
    :always_accepted => always_accepted(link, range)
    :accepted_up_to(highest, rival) => accepted_up_to(link, highest, rival)
    :rejected_down_to(lowest, rival) => rejected_down_to(link, lowest, rival)
    :always_rejected(rival) => always_rejected(link, rival)
  }
}

fn always_accepted(link: Link, range: Range) -> Caption {
  detail = match range.rival() {
    _ if range.rests_on_tick(link) => "It must be built, so nothing could take its place."
    none => "No other link crosses this divide, so nothing could take its place."
    some(rival) =>
      "{loop_of_ticks(link)}Even at the top price it would win the tie with {priced(rival)}."
  }

  Caption { tone: :accepted, headline: "{link.name()} stays accepted at any price", detail }
}

fn accepted_up_to(link: Link, highest: Int, rival: Link) -> Caption {
  room = if highest == link.price {
    "can't rise at all"
  } else {
    "can rise by {highest - link.price}"
  }

  Caption {
    tone: :accepted,
    headline: "{link.name()} stays accepted up to {highest}",
    detail: "{loop_of_ticks(link)}Its price {room}, and no fall would matter. "
      + "At {highest + 1}, {priced(rival)} would {by_tie(highest + 1, rival)}take its place.",
  }
}

fn rejected_down_to(link: Link, lowest: Int, rival: Link) -> Caption {
  room = if lowest == link.price {
    "can't fall at all"
  } else {
    "can fall by {link.price - lowest}"
  }

  Caption {
    tone: :rejected,
    headline: "{link.name()} stays rejected down to {lowest}",
    detail: "{loop_of_ticks(link)}Its price {room}, and no rise would matter. "
      + "At {lowest - 1}, it would {by_tie(lowest - 1, rival)}replace {priced(rival)}.",
  }
}

fn always_rejected(link: Link, rival: Link) -> Caption {
  why = if rival.is_ticked and not link.is_ticked {
    "Every other link on its loop must be built, so there's none that it could replace."
  } else {
    "Even for free it would lose the tie with {priced(rival)}."
  }

  Caption {
    tone: :rejected,
    headline: "{link.name()} stays rejected at any price",
    detail: "{loop_of_ticks(link)}{why}",
  }
}

// That's the only way for a ticked link's price to matter.
fn loop_of_ticks(link: Link) -> Text {
  if link.is_ticked {
    "It's on a loop of ticked links, which can't all be accepted. "
  } else {
    ""
  }
}

fn by_tie(price: Int, rival: Link) -> Text {
  if price == rival.price { "win the tie and " } else { "" }
}
