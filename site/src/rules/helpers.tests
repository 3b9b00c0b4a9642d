import ./links { Link, Town }

pub fn town(name: Str) -> Town { Town(Int(name[0]) - 65) }

// Reads a link such as "AB7".
pub fn link(text: Str) -> Link {
  price = text[2..].to_int() else panic("{text} has no price")
  Link { a: town(text), b: town(text[1..]), price }
}

pub fn links_of(text: Str) -> List<Link> { text.words().list().map(word => link(word)) }
