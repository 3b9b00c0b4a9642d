// What the student has drawn: towns on a map, and priced links between them.
import ./links {
  Link, Price, Town, are_between_different_pairs, every_town, is_replaced, max_towns,
}

pub const map_width = 1000
pub const map_height = 600

// Towns keep this far from the edge and from each other, so that each can be seen and pressed.
const margin = 40
pub const spacing = 60

pub type X = Int where margin <= it <= map_width - margin
pub type Y = Int where margin <= it <= map_height - margin
pub data Spot { x: X, y: Y }

pub type Refusal = no_letters_left | too_close | no_such_town | already_linked

pub type Network { spots: [Spot?; max_towns], pub readonly links: List<Link> }
  claim every link in @links { @spots[link.a] is not none and @spots[link.b] is not none }
  claim every later, link in @links {
    every earlier in 0..later { not @links[earlier].joins(link.a, link.b) }
  }

// The spot on the map that's nearest to a point.
pub fn Spot.near(x: F64, y: F64) -> Spot {
  Spot {
    x: x.round().to_int_clamped(margin, map_width - margin),
    y: y.round().to_int_clamped(margin, map_height - margin),
  }
}

pub fn Spot.distance_to(self, other: Spot) -> F64 { F64(@x - other.x).hypot(F64(@y - other.y)) }

pub fn Network.new() -> Network { Network { spots: [none; max_towns], links: [] } }

pub fn Network.has(self, town: Town) -> Bool { @spots[town] is not none }

pub fn Network.towns(self) -> List<Town> { every_town.filter(town => @has(town)) }

pub fn Network.spot(self, town: Town) -> Spot { @spots[town] else panic("there's no such town") }

pub fn Network.link_between(self, one: Town, other: Town) -> Link? {
  @links.first_where(link => link.joins(one, other))
}

// The nearest town that's too close to a spot for another to be built there.
pub fn Network.town_near(self, spot: Spot, ignored: Town? = none) -> Town? {
  near = @towns().filter(town => town != ignored and @spot(town).distance_to(spot) < F64(spacing))
  near.min_by(town => @spot(town).distance_to(spot))
}

pub spec fn Network.keeps_town(self, town: Town, before: Network) -> Bool {
  @spots[town] == before.spots[town]
}

spec fn Network.keeps_towns_but(self, changed: Town, before: Network) -> Bool {
  every town: Town { town == changed or @spots[town] == before.spots[town] }
}

// The new town takes the first free letter.
pub fn Network.add_town(edit self, spot: Spot) -> Town {
  claim if fails { identical(self, old self) } else { not (old self).has(result) and @has(result) }
  claim if succeeds {
    @spots[result] == spot and @keeps_towns_but(result, old self)
  }

  claim @links == old @links

  town = copy every_town.first_where(it => not @has(it)) else fail Refusal.no_letters_left
  @place(town, spot)
  town
}

pub fn Network.place(edit self, town: Town, spot: Spot) {
  claim if fails { identical(self, old self) } else { @spots[town] == spot }
  claim @links == old @links and @keeps_towns_but(town, old self)

  if @town_near(spot, ignored: town) is not none { fail Refusal.too_close }
  @spots[town] = spot
}

pub fn Network.remove_town(edit self, town: Town) {
  claim not @has(town) and @keeps_towns_but(town, old self)
  claim if not (old self).has(town) { self == old self }
  claim every link: Link {
    @links.has(link) == (old @links.has(link) and link.a != town and link.b != town)
  }

  @links.retain(link => not link.touches(town))
  @spots[town] = none
}

pub fn Network.add_link(edit self, link: Link) {
  spec is_new = every other in old @links { (other.a, other.b) != (link.a, link.b) }
  claim succeeds == (@has(link.a) and @has(link.b) and is_new)
  claim if fails { @links == old @links } else { @links == old @links + [link] }
  claim @spots == old @spots

  if not @has(link.a) or not @has(link.b) { fail Refusal.no_such_town }
  if @link_between(link.a, link.b) is not none { fail Refusal.already_linked }
  @links.push(link)
}

// Adds a link that's priced by its length.
pub fn Network.connect(edit self, one: Town, other: Town) {
  claim @spots == old @spots
  claim if fails {
    @links == old @links
  } else {
    @links.last() is some(link) and link.joins(one, other) and @links == old @links + [link]
  }

  if one == other or not @has(one) or not @has(other) { fail Refusal.no_such_town }
  length = @spot(one).distance_to(@spot(other))
  price = (length / 10.0).round().to_int_clamped(0, links.max_price)
  @add_link(Link { a: min(one, other), b: max(one, other), price })
}

pub fn Network.remove_link(edit self, link: Link) {
  claim @spots == old @spots
  claim every other: Link {
    @links.has(other) == (old @links.has(other) and (other.a, other.b) != (link.a, link.b))
  }

  @links.retain(other => not other.joins(link.a, link.b))
}

pub fn Network.set_price(edit self, link: Link, price: Price) {
  claim @spots == old @spots
  claim if old @links.has(link) {
    is_replaced(link, Link { ..link, price }, old @links, @links)
  }

  at = @links.find_where(other => other.joins(link.a, link.b)) else return
  @links[at] = Link { ..link, price }
}

pub fn Network.set_tick(edit self, link: Link, is_ticked: Bool) {
  claim @spots == old @spots
  claim if old @links.has(link) {
    is_replaced(link, Link { ..link, is_ticked }, old @links, @links)
  }

  at = @links.find_where(other => other.joins(link.a, link.b)) else return
  @links[at].is_ticked = is_ticked
}

// Links that stay keep their order, so asking for the same links in another order changes nothing.
pub fn Network.set_links(edit self, wanted: [Link]) {
  proved require are_between_different_pairs(wanted)
  proved require every link in wanted { @has(link.a) and @has(link.b) }
  claim @spots == old @spots
  claim every link: Link { @links.has(link) == wanted.has(link) }
  claim if (every link: Link { old @links.has(link) == wanted.has(link) }) { @links == old @links }

  kept = @links.filter_map(link => wanted.first_where(it => it.joins(link.a, link.b)))
  added = wanted.filter(link => @link_between(link.a, link.b) is none)
  @links = kept + added
}

pub fn Network.with_price(self, link: Link, price: Price) -> Network {
  claim result.spots == @spots
  claim if @links.has(link) {
    is_replaced(link, Link { ..link, price }, @links, result.links)
  }

  var changed = copy self
  changed.set_price(link, price)
  changed
}
