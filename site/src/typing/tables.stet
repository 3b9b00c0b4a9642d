// A map as a table of distances, which has a row and a column for each town.
import ../rules/links { Town }
import ../rules/problem { Problem }
import ./mistakes { Fault, Mistake }
import ./tokens { Line, Prices, link_of, read_price, town_named }

// A table's first line has two or more letters, and nothing else.
pub fn columns_in(heading: Line) -> List<Town>? {
  var columns = List<Town>()
  for word in heading.text.words() { columns.push(try town_named(word)) }
  if columns.size >= 2 { columns } else { none }
}

pub fn read_table(heading: Line, columns: [Town], rows: [Line]) -> Problem {
  if columns.first_where(town => columns.count(it => it == town) > 1) is some(town) {
    fail Mistake { line: heading.number, fault: :two_columns(town) }
  }

  // Until every row is in, "no link" is kept as a price of 0, for the pair's other cell to match.
  var prices = Prices()
  for at, row in rows {
    read_row(row.text, at, columns, edit prices) catch fault {
      fail Mistake { line: row.number, fault }
    }
  }

  if columns.get(rows.size) is some(town) {
    fail Mistake { line: heading.number, fault: :missing_row(town) }
  }

  Problem(columns, prices.links.filter(link => link.price != 0))
}

fn read_row(row: Str, at: Size, columns: [Town], edit prices: Prices) {
  town = columns.get(at) else fail Fault.extra_row
  parts = parts_of(row)
  if town_named(parts[0]) != town { fail Fault.wrong_row(town) }
  cells = parts[1..]
  if cells.size != at + 1 and cells.size != columns.size {
    fail Fault.wrong_cell_count(town, cells.size, at + 1, columns.size)
  }

  for column, cell in cells {
    if cell.is_empty() { continue }
    price = if cell == "-" { 0 } else { read_price(cell) }
    if column == at and price == 0 { continue }
    link = link_of(town, columns[column], price)
    if prices.note(link) is some(earlier) { fail Fault.cells_disagree(earlier, price) }
  }
}

// A row's letter, and then its cells. Where there are tabs, only they part the cells, so one may be
// empty, and "1 200" is one cell and not two.
fn parts_of(row: Str) -> List<Str> {
  text = row.trim_start()
  if text.has('\t') {
    text.split('\t').list().map(part => part.trim())
  } else {
    text.words().list()
  }
}
