import random
import ../rules/helpers {
  Sketch, all_linked, links_of, networks_with_ticks, wide_links, with_ticks,
}
import ../rules/links { Link, Town, every_town, letter, max_price }
import ./lists { write_list }

// What a text means, as a list on one line, or else what's wrong with it.
fn meaning(text: Str) -> Text {
  problem = read_problem(text) catch mistake { return mistake.explanation() }
  write_list(problem).replace("\n", ", ")
}

test "a list may be in any order and either case, with repeats and gaps" {
  expect meaning("Y-X 0\ns t 7; SP3, p–q 2\n\nQ-T 4, PT 4, TS 7,\nM")
    == "P-Q 2, P-S 3, P-T 4, Q-T 4, S-T 7, X-Y 0, M"
  expect meaning("z; a,, Z\r\n \t\r\nb, ab 9999") == "A-B 9999, Z"
}

expect meaning(each("AB4", "a b 4", "B–A 4", "A-B 4", " A — b\u{a0}04 ", "A\tB\t4")) == "A-B 4"

test "a list is refused at its first bad line, counting blank ones" {
  limits = "isn't a price. Use a whole number from 0 to 9999."
  expect meaning("AB 4\n\nBC 2.5\nCC 1") == "Line 3: “2.5” {limits}"
  for price in ["10000", "-4", "+4", "-0", "1 200", "1_0", "4 BC 5", "٤", "18446744073709551620"] {
    expect meaning("AB {price}") == "Line 1: “{price}” {limits}"
  }

  form = "isn't a town's letter, or two letters and a price such as A-B 4."
  expect meaning("AB 1,200") == "Line 1: “200” {form}"
  for entry in ["Leeds York 24", "AB", "A-", "A 4", "A--B 4", "ABC 4", "É", "AÉ 4", "[", "`", "@"] {
    expect meaning(entry) == "Line 1: “{entry}” {form}"
  }

  expect meaning("AB 4\nBC 5\nBA 6") == "Line 3: A–B has two prices, 4 and 6."
  expect meaning("AA 3") == "Line 1: A can't be linked to itself."
}

expect meaning(each("BD9*", "B-D 9 *", " d b 9\t* ", "BD9*, DB9", "BD9; DB9*; BD9", "BD9*\nBD9*"))
  == "B-D 9*"

test "a star is refused anywhere but after a price in a list" {
  for entry in ["C*", "C *", "*", "*AB 4", "A*B 4", "A-*B 4", "AB*", "AB *", "A B*"] {
    expect meaning("AB 4, {entry}").starts_with("Line 1: “{entry}” isn't a town's letter")
  }

  stray = "A star can only go once after a price in a list, as in B-D 9*."
  for entry in ["AB* 4", "AB *4", "AB *4*", "AB 4**", "AB 4* *", "AB 4*5", "AB 4* BC 5"] {
    expect meaning(entry) == "Line 1: {stray}"
  }

  for cells in ["3* -", "3 *", "3 -*", "\t*\t"] {
    expect meaning("A B\nA -\nB {cells}") == "Line 3: {stray}"
  }

  expect meaning("A B\nA -\nB *\t")
    == "Line 3: B's row comes next, so this should begin with that letter alone."
  expect meaning("A B\nA -\nB 3 * -").starts_with("Line 3: ")
  expect meaning("A B\nA* -\nB 3 -").starts_with("Line 2: ")
  expect meaning("AB 4*, BA 5") == "Line 1: A–B has two prices, 4 and 5."
}

expect meaning(each("", " \n\t\n", ",;")).starts_with("There are no towns.")

test "any map's own list reads back" (sketch: Sketch, seed: Int, lone: List<Town>, one: Town) {
  for offered in networks_with_ticks(sketch, seed) {
    problem = Problem(lone + [one], offered)
    expect read_problem(write_list(problem)) == problem
  }
}

test "every pair and every price reads back" {
  var price = 0
  while price <= max_price {
    var offered = all_linked(26, 0)
    for edit link in offered {
      link.price = price % (max_price + 1)
      price += 1
    }

    expect read_problem(write_list(Problem([], offered))) == Problem([], offered)
  }
}

test "a list means the same however it's spelled" (seed: Int, lone: Town) {
  var generator = random.new(seed)
  offered = wide_links(seed)
  var text = ""
  for link in offered + generator.sample(offered, 3) {
    ends = generator.sample([letter(link.a), letter(link.b).lower_ascii()], 2)
    text.add(ends.join(["", " ", "-", "–", " - "][generator.below(5)]))
    text.add("{" ".repeat(generator.below(3))}{link.price}")
    text.add([",", "; ", "\n", " ,\n\n"][generator.below(4)])
  }

  expect read_problem(text + letter(lone)) == Problem([lone], offered)
}

test "a repeated link is ticked if any copy is" (seed: Int) {
  var generator = random.new(seed)
  offered = with_ticks(wide_links(seed), seed)
  copies = offered + offered.map(link => Link { ..link, is_ticked: false })
  entries = generator.sample(copies, copies.size).map(link => {
    star = if link.is_ticked { ["*", " *"][link.a % 2] } else { "" }
    "{link.name()} {link.price}{star}"
  })

  expect read_problem("A, {entries.join(", ")}") == Problem([0], offered)
}

test "a table may be full, a triangle or from a spreadsheet" {
  text = each(
    "CD 4, AD 5, BC 2, AB 3",
    "A B C D\nA 0 3 0 5\nB 3 0 2 –\nC - 2 0 4\nD 5 0 4 0",
    "\tA\tB\tC\tD\nA\t\t3\t\t5\nB\t\t\t2\t\nC\t\t\t\t4\nD\t\t\t\t",
    "\n d c\tb a\r\nd -\r\n\r\nc 4 -\r\n b - 2 0 3\r\na\t5\t \t\t\r\n\t\t\r\n",
  )

  expect meaning(text) == "A-B 3, A-D 5, B-C 2, C-D 4"
}

expect meaning("A B C\nA -\nB 0 -\nC 7 - -") == "A-C 7, B"

test "a table is refused at its first bad line" {
  expect meaning("A B C\nA - 3 5\nB 3 - 2\nC - 2 -")
    == "Line 4: The two cells for A–C disagree: 5 and no link."
  expect meaning("A B\nA - 0\nB 3 -") == "Line 3: The two cells for A–B disagree: no link and 3."
  expect meaning("\nB A\n\nB - 3\nA 4 -\nC") == "Line 5: The two cells for A–B disagree: 3 and 4."
  expect meaning("A B C\nA - 3\nB 3 - 2\nC 5 2 -")
    == "Line 2: A's row has 2 cells, where it needs 1 or 3."
  expect meaning("A B\nA -\nB\t3\t\t") == "Line 3: B's row has 3 cells, where it needs 2."
  expect meaning("A B C\nA - 3 5\nB 3 - 2") == "Line 1: This begins a table, but C has no row."
  expect meaning("A B a\nA -") == "Line 1: This begins a table, but it has A twice."
  expect meaning("A B\nB 3 -\nA - 3").starts_with("Line 2: A's row comes next")
  expect meaning("A B\nA -\nB 3 -\nCD 4").starts_with("Line 4: The table already has a row")
  expect meaning("A B\nA 1\nB 3 -") == "Line 2: A can't be linked to itself."
  for cell in ["2.5", "-4", "10000", "1,200", "x"] {
    expect meaning("A B\nA -\nB {cell} -").starts_with("Line 3: “{cell}” isn't a price.")
  }
}

test "in a row with tabs, a space may be around a cell but not inside it" {
  space = each(" ", "\u{a0}")
  expect meaning("\tA\tB\tC\nA\t-\nB\t1{space}000\t-\nC\t500\t-\t-")
    == "Line 3: “1 000” isn't a price. Use a whole number from 0 to 9999."
  expect meaning("\tA\tB\tC\nA\t-\nB\t{space}1000{space}\t-\nC\t500\t-\t-") == "A-B 1000, A-C 500"
}

test "spaces part the cells of a row whose only tabs are at its start" {
  indent = each("", "\t", " \t\t")
  lines = ["A B C", "A -", "B 3 -", "C 5 2 -"].map(line => "{indent}{line}")
  expect meaning(lines.join("\n")) == "A-B 3, A-C 5, B-C 2"
}

test "a table gives the links that its cells show, and no others" (seed: Int, lone: Town) {
  var generator = random.new(seed)
  offered = wide_links(seed).filter(link => link.price > 0)
  columns = generator.sample(Problem([0, 1, lone], offered).towns, every_town.size)
  var text = columns.map(letter).join(" ")
  var shown = List<Link>()
  for at, town in columns {
    (has_tabs, is_short) = (generator.chance(0.5), generator.chance(0.5))
    text.add("\n{letter(town)}")
    for other in columns[..if is_short { at + 1 } else { columns.size }] {
      text.add(if has_tabs { "\t" } else { "  " })
      if has_tabs and generator.chance(0.3) { continue }
      if offered.first_where(it => it.joins(town, other)) is some(link) {
        text.add("{link.price}")
        shown.push(link)
      } else {
        text.add(["-", "–", "0"][generator.below(3)])
      }
    }
  }

  expect read_problem(text) == Problem(columns, offered.filter(link => shown.has(link)))
}

fn spreadsheet(columns: [Town], rows: [List<Text>]) -> Text {
  var text = "\t{columns.map(letter).join("\t")}"
  for at, cells in rows { text.add("\n{letter(columns[at])}\t{cells.join("\t")}") }
  text
}

test "each of a spreadsheet's cells is one price, or else its line is refused" (seed: Int) {
  var generator = random.new(seed)
  columns = generator.sample(every_town, 2 + generator.below(4))
  padding = ["", " ", "\u{a0} "]
  var rows = List<List<Text>>(), typed = List<Link>()
  for at, town in columns {
    var cells = List<Text>()
    for other in columns[..at] {
      price = 1 + generator.below(max_price)
      typed.push(Link { a: min(town, other), b: max(town, other), price })
      cells.push("{padding[generator.below(3)]}{price}{padding[generator.below(3)]}")
    }

    cells.push("0")
    if generator.chance(0.5) { cells.grow_by(columns.size - cells.size, "") }
    rows.push(cells)
  }

  expect read_problem(spreadsheet(columns, rows)) == Problem(columns, typed)

  // Each cell in turn is broken in two. Its halves might make up for a cell that's left off.
  for at, cells in rows {
    for column in 0..cells.size {
      for mark in [" ", "  ", "\u{a0}", "\u{202f}", "\u{c}", ",", ".", ";", "'", "-", " - "] {
        var broken = copy rows
        broken[at][column] = "{generator.below(10)}{mark}000"
        if column + 1 < cells.size and generator.chance(0.5) { _ = broken[at].pop() }
        expect meaning(spreadsheet(columns, broken)).starts_with("Line {at + 2}: ")
      }
    }
  }
}

test "no text makes the reader panic" (text: Text) {
  for start in ["", "A", "A-B", "A-B 4*", "A B\n", "A B\nA\t"] { _ = meaning(start + text) }
}
