// The small parts that lists and tables are both made of.
import ../rules/links { Link, Price, Town }
import ./mistakes { Fault }

pub data Line { number: Size, text: Text }

// The lines that aren't blank. Pasted text has dashes and spaces that a keyboard doesn't.
pub fn lines_of(text: Str) -> List<Line> {
  plain = text.replace("–", "-").replace("—", "-").replace("−", "-").replace("\u{a0}", " ")
  var lines = List<Line>()
  for at, line in plain.lines() {
    if not line.is_blank() { lines.push(Line { number: at + 1, text: line }) }
  }

  lines
}

pub fn town_at_start(text: Str) -> Town? {
  initial = try text.get(0)
  Town.of(Int(initial) - if initial >= 'a' { 'a' } else { 'A' })
}

pub fn town_named(word: Str) -> Town? {
  if word.size == 1 { town_at_start(word) } else { none }
}

pub fn read_price(word: Str) -> Price {
  number = word.parse_digits(10) else fail Fault.not_a_price(word)
  Price.of(number) else fail Fault.not_a_price(word)
}

pub fn link_of(one: Town, other: Town, price: Price) -> Link {
  if one == other { fail Fault.linked_to_itself(one) }
  Link { a: min(one, other), b: max(one, other), price }
}
