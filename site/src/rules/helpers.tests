import random
import ./links { Link, Price, Town, every_town, letter, max_price, max_towns }
import ./steps { Step }

pub fn town(name: Str) -> Town { Town(Int(name[0]) - 65) }

// Reads a link such as "AB7", or "AB7*" if it's ticked.
pub fn link(text: Str) -> Link {
  price = text[2..].trim_suffix("*").to_int() else panic("{text} has no price")
  Link { a: town(text), b: town(text[1..]), price, is_ticked: text.ends_with("*") }
}

pub fn links_of(text: Str) -> List<Link> { text.words().list().map(word => link(word)) }

// A link for every pair of the first few towns, in the order A–B, A–C, B–C, A–D.
pub fn all_linked(count: Int, price: Price) -> List<Link> {
  var offered = List<Link>()
  for b in every_town[..count] {
    for a in 0..b { offered.push(Link { a, b, price }) }
  }

  offered
}

pub fn names(some_links: [Link]) -> Text {
  some_links.map(it => letter(it.a) + letter(it.b)).join(" ")
}

// Writes "+AB/A" for a link that's accepted across the divide round A, and "-AB" for a rejection.
pub fn story(steps: [Step]) -> Text {
  steps
    .map(step => match step.event {
      :begin => "begin"
      :plant(root) => "plant:{letter(root)}"
      :pick(round, picks) => "round{round}({names(picks.map(pick => pick.link))})"
      :accept(it, divide) =>
        "+{names([it])}/{every_town.filter(t => divide.has(t)).map(letter).join("")}"
      :reject(it) => "-{names([it])}"
      :finish => "finish"
    })
    .join(" ")
}

// The towns that these links join to a town, in order. This shares no code with the forest.
pub fn reached_from(start: Town, along: [Link]) -> List<Town> {
  var reached: List<Town> = [start]
  while along.first_where(it => reached.has(it.a) != reached.has(it.b)) is some(next) {
    reached.push(if reached.has(next.a) { next.b } else { next.a })
  }

  reached.sorted()
}

// With so few towns and prices, generated networks are full of loops and ties.
pub type FewTowns = Int where 0 <= it < 6
pub type FewPrices = Int where 1 <= it <= 4
pub type Sketch = List<(FewTowns, FewTowns, FewPrices)>

pub fn links_from(sketch: Sketch) -> List<Link> {
  var found = List<Link>()
  for (one, other, price) in sketch {
    if one != other and not found.any(it => it.joins(one, other)) {
      found.push(Link { a: min(one, other), b: max(one, other), price })
    }
  }

  found
}

// A network on any of the letters, in one piece or several, with its links in no order. Its prices
// are tied at one end of their range or at both, or are spread over it.
pub fn wide_links(seed: Int) -> List<Link> {
  var generator = random.new(seed)
  var towns = copy every_town
  generator.shuffle(edit towns)
  towns.truncate(3 + generator.below(max_towns - 2))
  pricing = generator.below(5)

  var found = List<Link>()
  for _ in 0..towns.size * (1 + generator.below(3)) {
    (one, other) = (towns[generator.below(towns.size)], towns[generator.below(towns.size)])
    price = match pricing {
      0 => generator.below(3)
      1 => max_price - generator.below(3)
      2 => max_price * generator.below(2)
      3 => generator.below(40)
      else => generator.below(max_price + 1)
    }

    if one != other and not found.any(it => it.joins(one, other)) {
      found.push(Link { a: min(one, other), b: max(one, other), price })
    }
  }

  found
}

// A small network, which shrinks well if a test fails, and a wide one.
pub fn networks_from(sketch: Sketch, seed: Int) -> List<List<Link>> {
  [links_from(sketch), wide_links(seed)]
}

// Ticks a few of the links, or so many that they make loops by themselves.
pub fn with_ticks(offered: [Link], seed: Int) -> List<Link> {
  var generator = random.new(seed)
  share = [0.15, 0.4, 0.8][generator.below(3)]
  var ticked: List<Link> = offered
  for edit it in ticked { it.is_ticked = generator.chance(share) }
  ticked
}

// The same networks, both without ticks and with them.
pub fn networks_with_ticks(sketch: Sketch, seed: Int) -> List<List<Link>> {
  networks_from(sketch, seed).flat_map(offered => [offered, with_ticks(offered, seed)])
}

// The order that the methods should keep to. This shares no code with `Link.rank`.
pub fn place_of(it: Link) -> (Bool, Int, Int, Int) { (not it.is_ticked, it.price, it.a, it.b) }

test "a few wide networks reach every town, and both ends of the prices" {
  seen = List.filled_by(20, seed => wide_links(seed)).flat_map(offered => offered)
  expect every_town.all(it => seen.any(other => other.touches(it)))
  expect [0, 1, max_price - 1, max_price].all(price => seen.any(it => it.price == price))
  expect seen.any(it => 1000 < it.price < 9000)
}
