// Says what happened in a step, and why that was right.
import ../rules/divides { Divide }
import ../rules/forest { Forest }
import ../rules/links { Link, Town, cheapest_first, has_ticks, letter }
import ../rules/loops { loop_closed_by }
import ../rules/ranges { runner_up }
import ../rules/methods { Method }
import ../rules/steps { Pick, Step }
import ./phrases { Caption, list_links, list_towns, name_divide, name_loop, priced }

pub fn narrate(step: Step, method: Method, towns: [Town]) -> Caption {
  if step.forest.offered.is_empty() { return invitation(towns) }
  match step.event {
    :begin => {
      is_any_ticked = has_ticks(step.forest.offered)
      proviso = if is_any_ticked { ", with the links that must be built" } else { "" }
      Caption {
        headline: "What's the cheapest way to join these {towns.size} towns{proviso}?",
        detail: plan_of(method, is_any_ticked),
      }
    }
    :plant(root) => planting(root, step)
    :pick(round, picks) => picking(round, picks)
    :accept(link, divide) => acceptance(link, divide, step.forest, towns)
    :reject(link) => rejection(link, step.forest)
    :finish => conclusion(step.forest, towns)
  }
}

// Looks back at the verdict that was given at a position in the run.
pub fn recall(run: [Step], position: Int, method: Method, towns: [Town]) -> Caption {
  verdict = match run[position].event {
    :accept(link, _) => "{priced(link)} was accepted"
    :reject(link) => "{priced(link)} was rejected"
    else => panic("that step gave no verdict")
  }

  Caption { ..narrate(run[position], method, towns), headline: "{verdict} at step {position}" }
}

pub fn introduce(town: Town, offered: [Link]) -> Caption {
  detail = match offered.filter(link => link.touches(town)).min_by(link => link.rank()) {
    some(link) if link.is_ticked =>
      "Its link {priced(link)} must be built, so every method accepts that one."
    some(link) => "Its cheapest link is {priced(link)}, so every method accepts that one."
    none => "It has no links yet."
  }

  Caption { headline: "Town {letter(town)}", detail }
}

table plan_of(method: Method, is_any_ticked: Bool) -> Str {
  :kruskal | false => "Kruskal's method tries the links from cheapest to dearest, and keeps each one that makes no loop."
  :prim    | false => "Prim's method grows a tree from one town, always by the cheapest link that leads out of it."
  :boruvka | false => "In Borůvka's method, every group picks its cheapest link out, and they all merge along those."
  :kruskal | true  => "Kruskal's method tries the links that must be built, then the rest from cheapest to dearest, and keeps each one that makes no loop."
  :prim    | true  => "Prim's method grows a tree from one town, by a link out that must be built if there is one, or else by the cheapest."
  :boruvka | true  => "In Borůvka's method, every group picks a link out that must be built, or else its cheapest, and they all merge along those."
}

fn invitation(towns: [Town]) -> Caption {
  if towns.is_empty() {
    return Caption {
      headline: "Nothing but open sea",
      detail: "With the Draw tool, click the map to build a town.",
    }
  }

  Caption {
    headline: "No links yet",
    detail: "With the Draw tool, drag from one town to another to link them.",
  }
}

fn planting(root: Town, step: Step) -> Caption {
  name = letter(root)
  if step.waiting.is_empty() {
    return Caption {
      headline: "Start a tree at {name}",
      detail: "{name} has no links, so it's a tree all by itself.",
    }
  }

  queued = "The queue starts with its {step.waiting.size.with_noun("link", "links")}."
  if step.forest.accepted.is_empty() {
    return Caption {
      headline: "Start a tree at {name}",
      detail: "The tree is just {name}. {queued} To start elsewhere, select a town.",
    }
  }

  Caption {
    headline: "Start another tree at {name}",
    detail: "No link leads from the trees so far to {name}. {queued}",
  }
}

fn picking(round: Int, picks: [Pick]) -> Caption {
  // The cheapest pick of all is made from both of its ends, so some are always shared.
  different = Set.of(picks.map(pick => pick.link)).size
  (wanted, rule) = if picks.any(pick => pick.link.is_ticked) {
    ("a", "Each picks one that must be built if it can, or else its cheapest. ")
  } else {
    ("their cheapest", "")
  }

  Caption {
    headline: "Round {round}: {picks.size} groups each pick {wanted} link out",
    detail: "{rule}Two groups can pick the same link, so that makes {different.with_noun("link", "links")} to accept.",
  }
}

fn acceptance(link: Link, divide: Divide, forest: Forest, towns: [Town]) -> Caption {
  across = "across the {name_divide(divide, towns)}"
  detail = match runner_up(link, divide, forest.offered) {
    _ if link.is_ticked => "It must be built, whatever it costs, and its price counts in the total."
    none => "It's the only link {across}, so there's no doing without it."
    some(rival) if rival.price == link.price => "It ties with {rival.name()} as the cheapest link {across}, and wins by coming first in the alphabet."
    some(rival) =>
      "Some link has to go {across}, and this is the cheapest. The next best is {priced(rival)}."
  }

  Caption { tone: :accepted, headline: "Accept {priced(link)}", detail }
}

fn rejection(link: Link, forest: Forest) -> Caption {
  proved require forest.rejects(link)

  route = loop_closed_by(link, forest)
  why = why_last(link, route.links)
  Caption {
    tone: :rejected,
    headline: "Reject {priced(link)}",
    detail: "{list_towns([link.a, link.b])} are already joined, so it would close the {name_loop(route)}. {why}",
  }
}

// Why a link ranks after the others on its loop. Its price says nothing against a ticked one's.
fn why_last(link: Link, others: [Link]) -> Text {
  is_tied = others.any(other => other.is_ticked == link.is_ticked and other.price == link.price)
  loses_tie = "and loses by coming last in the alphabet."
  ticked = cheapest_first(others.filter(other => other.is_ticked))
  if link.is_ticked {
    place = if is_tied { "ties as the dearest, {loses_tie}" } else { "is the dearest." }
    "Every link there is ticked, but they can't all be accepted. This one {place}"
  } else if ticked.size == others.size {
    "Every other link there must be built."
  } else if not ticked.is_empty() {
    place = if is_tied {
      "ties as the dearest of the rest, {loses_tie}"
    } else {
      "is the dearest of the rest."
    }

    "{list_links(ticked)} must be built, and this {place}"
  } else if is_tied {
    "It ties as the dearest link there, {loses_tie}"
  } else {
    "Every other link there is cheaper."
  }
}

fn conclusion(answer: Forest, towns: [Town]) -> Caption {
  pieces = answer.leaders_among(towns).size
  bill = "{answer.accepted.size.with_noun("link", "links")}, for a total of {answer.total()}"
  next = "Select any link to see how far its price could move before this answer changes."
  of_ticks = outcome_of_ticks(answer)
  if pieces == 1 {
    return Caption {
      headline: "The {towns.size} towns are joined by {bill}",
      detail: "{of_ticks else "No choice of links does it for less. "}{next}",
    }
  }

  Caption {
    headline: "{pieces} trees with {bill}",
    detail: "The network is in {pieces} pieces, so each has a tree of its own. {of_ticks else ""}{next}",
  }
}

fn outcome_of_ticks(answer: Forest) -> Text? {
  if not has_ticks(answer.offered) { return none }
  left_out =
    cheapest_first(answer.offered.filter(link => link.is_ticked and not answer.accepted.has(link)))
  if left_out.is_empty() {
    return "It's the cheapest with the links that must be built. "
  }

  named = if left_out.size <= 3 { list_links(left_out) } else { "{left_out.size} of them" }
  "The ticked links make a loop, so the total leaves out {named}. It's the cheapest with the other links that must be built. "
}
