// Towns, the links between them, and the one order in which every method ranks those links.

// Each town is named by a letter.
pub const max_towns = 26
pub const max_price = 9999

pub type Town = Int where 0 <= it < max_towns
pub type Price = Int where 0 <= it <= max_price

pub const every_town: List<Town> = List.filled_by(max_towns, town => Town(town))

// The ends are in alphabetical order, so there is only one way to write each link. A link is
// ticked if it must be built.
pub data Link { a: Town, b: Town, price: Price, is_ticked: Bool = false } where a < b

pub fn letter(town: Town) -> Text { "{Char(u8(65 + town))}" }

pub fn Link.name(self) -> Text { "{letter(@a)}–{letter(@b)}" }

pub fn Link.touches(self, town: Town) -> Bool { @a == town or @b == town }

pub fn Link.joins(self, one: Town, other: Town) -> Bool {
  (@a == one and @b == other) or (@a == other and @b == one)
}

// Where the link's name comes in the alphabet.
pub fn Link.pair(self) -> Int { Int(@a) * max_towns + @b }

// Ticked links rank ahead of the rest, and then links go by price and by name. All through the
// rules, the "cheapest" link is the first in this order, and the "dearest" is the last.
pub fn Link.rank(self) -> Int {
  handicap = if @is_ticked { 0 } else { max_price + 1 }
  ((handicap + @price) * max_towns + @a) * max_towns + @b
}

// A ticked link comes first, or else the cheaper one, and no two links share a place in the order.
pub proof fn ties_are_broken(one: Link, other: Link) {
  claim if one.is_ticked and not other.is_ticked { one.rank() < other.rank() }
  claim if one.is_ticked == other.is_ticked and one.price < other.price {
    one.rank() < other.rank()
  }

  claim if one.is_ticked == other.is_ticked and one.price == other.price {
    (one.rank() < other.rank()) == ((one.a, one.b) < (other.a, other.b))
  }

  claim if one.rank() == other.rank() { one == other }
}

pub fn cheapest_first(links: [Link]) -> List<Link> { links.sorted_by(link => link.rank()) }

pub fn has_ticks(links: [Link]) -> Bool { links.any(link => link.is_ticked) }

pub spec fn are_distinct(links: [Link]) -> Bool {
  every later in 0..links.size {
    every earlier in 0..later { links[earlier] != links[later] }
  }
}

pub spec fn are_between_different_pairs(links: [Link]) -> Bool {
  every later, link in links {
    every earlier in 0..later { not links[earlier].joins(link.a, link.b) }
  }
}

// `after` has the same links as `before`, except that `moved` has taken the place of `link`.
pub spec fn is_replaced(link: Link, moved: Link, before: [Link], after: [Link]) -> Bool {
  before.has(link)
    and after.has(moved)
    and (moved == link or not before.has(moved))
    and (every other in before { other == link or after.has(other) })
    and every other in after { other == moved or (other != link and before.has(other)) }
}
