import ./links { Link, Town, every_town, letter }
import ./steps { Step }

pub fn town(name: Str) -> Town { Town(Int(name[0]) - 65) }

// Reads a link such as "AB7".
pub fn link(text: Str) -> Link {
  price = text[2..].to_int() else panic("{text} has no price")
  Link { a: town(text), b: town(text[1..]), price }
}

pub fn links_of(text: Str) -> List<Link> { text.words().list().map(word => link(word)) }

pub fn names(some_links: [Link]) -> Text {
  some_links.map(it => letter(it.a) + letter(it.b)).join(" ")
}

// Writes "+AB/A" for a link that's accepted across the divide round A, and "-AB" for a rejection.
pub fn story(steps: [Step]) -> Text {
  steps
    .map(step => match step.event {
      :begin => "begin"
      :plant(root) => "plant:{letter(root)}"
      :pick(round, picks) => "round{round}({names(picks.map(pick => pick.link))})"
      :accept(it, divide) =>
        "+{names([it])}/{every_town.filter(t => divide.has(t)).map(letter).join("")}"
      :reject(it) => "-{names([it])}"
      :finish => "finish"
    })
    .join(" ")
}

// With so few towns and prices, generated networks are full of loops and ties.
pub type FewTowns = Int where 0 <= it < 6
pub type FewPrices = Int where 1 <= it <= 4
pub type Sketch = List<(FewTowns, FewTowns, FewPrices)>

pub fn links_from(sketch: Sketch) -> List<Link> {
  var found = List<Link>()
  for (one, other, price) in sketch {
    if one != other and not found.any(it => it.joins(one, other)) {
      found.push(Link { a: min(one, other), b: max(one, other), price })
    }
  }

  found
}
