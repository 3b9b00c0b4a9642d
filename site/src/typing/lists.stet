// A map as a list of links and lone towns, such as "A-B 4, B-D 9*, C". A star ticks a link.
import ../rules/links { Link, Town, letter }
import ../rules/problem { Problem }
import ./mistakes { Fault, Mistake }
import ./tokens { Line, Prices, link_of, read_price, town_at_start, town_named }

const separators = ascii_set(",;")

pub fn write_list(problem: Problem) -> Text {
  linked = problem.links.map(write_link)
  lone = problem.towns.filter(town => not problem.links.any(link => link.touches(town)))
  (linked + lone.map(letter)).join("\n")
}

fn write_link(link: Link) -> Text {
  "{letter(link.a)}-{letter(link.b)} {link.price}{if link.is_ticked { "*" } else { "" }}"
}

pub proof fn entries_read_back(link: Link, town: Town) {
  claim read_link(write_link(link)) == link
  claim town_named(letter(town)) == town
}

pub fn read_list(lines: [Line]) -> Problem {
  var lone = List<Town>(), prices = Prices()
  for line in lines {
    for entry in line.text.split_in(separators) {
      read_entry(entry.trim(), edit lone, edit prices) catch fault {
        fail Mistake { line: line.number, fault }
      }
    }
  }

  Problem(lone, prices.links)
}

fn read_entry(entry: Str, edit lone: List<Town>, edit prices: Prices) {
  if entry.is_empty() { return }
  if town_named(entry) is some(town) { return lone.push(town) }
  link = read_link(entry)
  if prices.note(link) is some(earlier) { fail Fault.two_prices(earlier, link.price) }
}

fn read_link(entry: Str) -> Link {
  one = town_at_start(entry) else fail Fault.not_an_entry(entry)
  rest = entry[1..].trim_start().trim_prefix("-").trim_start()
  other = town_at_start(rest) else fail Fault.not_an_entry(entry)
  price = rest[1..].trim_suffix("*").trim()

  // "Leeds York 24" wasn't meant as L–E with a strange price.
  if price.is_empty() or town_at_start(price) is not none { fail Fault.not_an_entry(entry) }
  Link { ..link_of(one, other, read_price(price)), is_ticked: entry.ends_with("*") }
}
