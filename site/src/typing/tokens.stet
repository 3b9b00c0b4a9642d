// The small parts that lists and tables are both made of.
import ../rules/links { Link, Price, Town, are_between_different_pairs }
import ./mistakes { Fault }

pub data Line { number: Size, text: Text }

// The lines that aren't blank. Pasted text has dashes and spaces that a keyboard doesn't.
pub fn lines_of(text: Str) -> List<Line> {
  plain = text.replace("–", "-").replace("—", "-").replace("−", "-").replace("\u{a0}", " ")
  var lines = List<Line>()
  for at, line in plain.lines() {
    if not line.is_blank() { lines.push(Line { number: at + 1, text: line }) }
  }

  lines
}

pub fn town_at_start(text: Str) -> Town? {
  initial = try text.get(0)
  Town.of(Int(initial) - if initial >= 'a' { 'a' } else { 'A' })
}

pub fn town_named(word: Str) -> Town? {
  if word.size == 1 { town_at_start(word) } else { none }
}

pub fn read_price(word: Str) -> Price {
  if word.has('*') { fail Fault.stray_star }
  number = word.parse_digits(10) else fail Fault.not_a_price(word)
  Price.of(number) else fail Fault.not_a_price(word)
}

pub fn link_of(one: Town, other: Town, price: Price) -> Link {
  if one == other { fail Fault.linked_to_itself(one) }
  Link { a: min(one, other), b: max(one, other), price }
}

// The links that have been read so far.
pub type Prices { pub readonly links: List<Link> }
  claim are_between_different_pairs(@links)

pub fn Prices.new() -> Prices { Prices { links: [] } }

// A repeat counts once, and is ticked if any copy is. If the pair already has another price, this
// returns that link.
pub fn Prices.note(edit self, link: Link) -> Link? {
  spec is_ticked = link.is_ticked or old @links.has(Link { ..link, is_ticked: true })
  claim (result is none)
    == every other in old @links { other.price == link.price or not other.joins(link.a, link.b) }
  claim every other: Link {
    @links.has(other)
      == if result is none and other.joins(link.a, link.b) {
        other.price == link.price and other.is_ticked == is_ticked
      } else {
        old @links.has(other)
      }
  }

  at = @links.find_where(it => it.joins(link.a, link.b)) else {
    @links.push(link)
    return none
  }

  if @links[at].price != link.price { return @links[at] }
  if link.is_ticked { @links[at] = link }
  none
}
