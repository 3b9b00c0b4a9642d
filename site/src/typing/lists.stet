// A map as a list of links and lone towns, such as "A-B 4, C".
import ../rules/links { Link, Town, are_between_different_pairs, letter }
import ../rules/problem { Problem }
import ./mistakes { Fault, Mistake }
import ./tokens { Line, link_of, read_price, town_at_start, town_named }

pub fn write_list(problem: Problem) -> Text {
  linked = problem.links.map(link => "{letter(link.a)}-{letter(link.b)} {link.price}")
  lone = problem.towns.filter(town => not problem.links.any(link => link.touches(town)))
  (linked + lone.map(letter)).join("\n")
}

pub fn read_list(lines: [Line]) -> Problem {
  var listed = Listed {}
  for line in lines {
    for entry in line.text.split_in(separators) {
      listed.add(entry.trim()) catch fault { fail Mistake { line: line.number, fault } }
    }
  }

  Problem(listed.lone, listed.links)
}

const separators = ascii_set(",;")

type Listed { lone: List<Town> = [], links: List<Link> = [] }
  claim are_between_different_pairs(@links)

fn Listed.add(edit self, entry: Str) {
  if entry.is_empty() { return }
  if town_named(entry) is some(town) { return @lone.push(town) }

  link = read_link(entry)
  match @links.first_where(it => it.joins(link.a, link.b)) {
    none => @links.push(link)
    some(earlier) => if earlier != link { fail Fault.two_prices(earlier, link.price) }
  }
}

fn read_link(entry: Str) -> Link {
  one = town_at_start(entry) else fail Fault.not_an_entry(entry)
  rest = entry[1..].trim_start().trim_prefix("-").trim_start()
  other = town_at_start(rest) else fail Fault.not_an_entry(entry)
  price = rest[1..].trim_start()

  // "Leeds York 24" wasn't meant as L–E with a strange price.
  if price.is_empty() or town_at_start(price) is not none { fail Fault.not_an_entry(entry) }
  link_of(one, other, read_price(price))
}
