import random
import ../rules/helpers { Sketch, links_of, networks_from, wide_links }
import ../rules/links { Link, Town, every_town, letter, max_price }
import ./lists { write_list }

// What a text means, as a list on one line, or else what's wrong with it.
fn meaning(text: Str) -> Text {
  problem = read_problem(text) catch mistake { return mistake.explanation() }
  write_list(problem).replace("\n", ", ")
}

test "a list may be in any order and either case, with repeats and gaps" {
  expect meaning("Y-X 0\ns t 7; SP3, p–q 2\n\nQ-T 4, PT 4, TS 7,\nM")
    == "P-Q 2, P-S 3, P-T 4, Q-T 4, S-T 7, X-Y 0, M"
  expect meaning("z; a,, Z\r\n \t\r\nb, ab 9999") == "A-B 9999, Z"
}

expect meaning(each("AB4", "a b 4", "B–A 4", "A-B 4", " A — b\u{a0}04 ", "A\tB\t4")) == "A-B 4"

test "a list is refused at its first bad line, counting blank ones" {
  limits = "isn't a price. Use a whole number from 0 to 9999."
  expect meaning("AB 4\n\nBC 2.5\nCC 1") == "Line 3: “2.5” {limits}"
  for price in ["10000", "-4", "+4", "-0", "1 200", "1_0", "4 BC 5", "٤", "18446744073709551620"] {
    expect meaning("AB {price}") == "Line 1: “{price}” {limits}"
  }

  form = "isn't a town's letter, or two letters and a price such as A-B 4."
  expect meaning("AB 1,200") == "Line 1: “200” {form}"
  for entry in ["Leeds York 24", "AB", "A-", "A 4", "A--B 4", "ABC 4", "É", "AÉ 4", "[", "`", "@"] {
    expect meaning(entry) == "Line 1: “{entry}” {form}"
  }

  expect meaning("AB 4\nBC 5\nBA 6") == "Line 3: A–B has two prices, 4 and 6."
  expect meaning("AA 3") == "Line 1: A can't be linked to itself."
}

expect meaning(each("", " \n\t\n", ",;")).starts_with("There are no towns.")

test "any map's own list reads back" (sketch: Sketch, seed: Int, lone: List<Town>, one: Town) {
  for offered in networks_from(sketch, seed) {
    problem = Problem(lone + [one], offered)
    expect read_problem(write_list(problem)) == problem
  }
}

test "every pair and every price reads back" {
  var price = 0
  while price <= max_price {
    var offered = List<Link>()
    for b in every_town {
      for a in 0..b {
        offered.push(Link { a, b, price: price % (max_price + 1) })
        price += 1
      }
    }

    expect read_problem(write_list(Problem([], offered))) == Problem([], offered)
  }
}

test "a list means the same however it's spelled" (seed: Int, lone: Town) {
  var generator = random.new(seed)
  offered = wide_links(seed)
  var text = ""
  for link in offered + generator.sample(offered, 3) {
    ends = generator.sample([letter(link.a), letter(link.b).lower_ascii()], 2)
    text.add(ends.join(["", " ", "-", "–", " - "][generator.below(5)]))
    text.add("{" ".repeat(generator.below(3))}{link.price}")
    text.add([",", "; ", "\n", " ,\n\n"][generator.below(4)])
  }

  expect read_problem(text + letter(lone)) == Problem([lone], offered)
}

test "no text makes the reader panic" (text: Text) {
  for start in ["", "A", "A-B"] { _ = meaning(start + text) }
}
