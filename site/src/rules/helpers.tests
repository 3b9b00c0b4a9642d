import ./links { Link, Town, every_town, letter }
import ./steps { Step }

pub fn town(name: Str) -> Town { Town(Int(name[0]) - 65) }

// Reads a link such as "AB7".
pub fn link(text: Str) -> Link {
  price = text[2..].to_int() else panic("{text} has no price")
  Link { a: town(text), b: town(text[1..]), price }
}

pub fn links_of(text: Str) -> List<Link> { text.words().list().map(word => link(word)) }

pub fn names(some_links: [Link]) -> Text {
  some_links.map(it => letter(it.a) + letter(it.b)).join(" ")
}

// Writes "+AB/A" for a link that's accepted across the divide round A, and "-AB" for a rejection.
pub fn story(steps: [Step]) -> Text {
  steps
    .map(step => match step.event {
      :begin => "begin"
      :plant(root) => "plant:{letter(root)}"
      :accept(it, divide) =>
        "+{names([it])}/{every_town.filter(t => divide.has(t)).map(letter).join("")}"
      :reject(it) => "-{names([it])}"
      :finish => "finish"
    })
    .join(" ")
}
