import ../rules/divides { Divide }
import ../rules/links { Link, Town, letter }
import ../rules/routes { Route }

pub type Tone = neutral | accepted | rejected
pub data Caption { tone: Tone = :neutral, headline: Text, detail: Text }

// Gives "A", "A and B" or "A, B and C".
fn list_names(names: [Text]) -> Text {
  if names.size <= 1 { return names.join("") }
  "{names[..names.size - 1].join(", ")} and {names[names.size - 1]}"
}

pub fn list_towns(towns: [Town]) -> Text { list_names(towns.map(letter)) }

pub fn list_links(listed: [Link]) -> Text { list_names(listed.map(link => link.name())) }

pub fn priced(link: Link) -> Text { "{link.name()} at {link.price}" }

pub fn name_divide(divide: Divide, towns: [Town]) -> Text {
  "divide around {list_towns(towns.filter(town => divide.has(town)))}"
}

pub fn name_loop(route: Route) -> Text {
  "loop {(route.stops + [route.stops[0]]).map(letter).join("–")}"
}

expect list_towns([0]) == "A" and list_towns([0, 1, 25]) == "A, B and Z"
