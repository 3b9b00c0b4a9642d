import ../rules/links { Link, Town, letter }

pub type Tone = neutral | accepted | rejected
pub data Caption { tone: Tone = :neutral, headline: Text, detail: Text }

// Gives "A", "A and B" or "A, B and C".
pub fn list_towns(towns: [Town]) -> Text {
  letters = towns.map(letter)
  if letters.size <= 1 { return letters.join("") }
  "{letters[..letters.size - 1].join(", ")} and {letters[letters.size - 1]}"
}

pub fn priced(link: Link) -> Text { "{link.name()} at {link.price}" }

expect list_towns([0]) == "A" and list_towns([0, 1, 25]) == "A, B and Z"
