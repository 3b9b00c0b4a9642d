// A divide, which textbooks call a cut, puts each town on one of two sides.
import ./links { Link, Town, max_towns }

pub data Divide { inside: [Bool; max_towns] }

pub fn Divide.has(self, town: Town) -> Bool { @inside[town] }

pub fn Divide.is_crossed_by(self, link: Link) -> Bool { @inside[link.a] != @inside[link.b] }

pub spec fn is_cheapest_across(link: Link, divide: Divide, offered: [Link]) -> Bool {
  offered.has(link) and divide.is_crossed_by(link) and every other in offered {
    if divide.is_crossed_by(other) { link.rank() <= other.rank() }
  }
}

pub spec fn none_crosses(chosen: [Link], divide: Divide) -> Bool {
  every link in chosen { not divide.is_crossed_by(link) }
}

// The chosen links join this link's ends if every divide between those ends is crossed by one.
pub spec fn joins_ends(chosen: [Link], link: Link) -> Bool {
  every divide: Divide {
    if none_crosses(chosen, divide) { not divide.is_crossed_by(link) }
  }
}

// Two towns are in the same piece unless some divide that no link crosses comes between them.
pub spec fn are_connected(chosen: [Link], one: Town, other: Town) -> Bool {
  every divide: Divide {
    if none_crosses(chosen, divide) { divide.has(one) == divide.has(other) }
  }
}

// The chosen links join all the towns that the offered ones do.
pub spec fn spans(chosen: [Link], offered: [Link]) -> Bool {
  every link in offered { joins_ends(chosen, link) }
}

// A link crosses this divide if it crosses just one of the two.
pub fn difference(one: Divide, other: Divide) -> Divide {
  claim every town in 0..max_towns {
    result.inside[town] == (one.inside[town] != other.inside[town])
  }

  var inside = [false; max_towns]
  for town in 0..max_towns { inside[town] = one.has(town) != other.has(town) }
  Divide { inside }
}
