// Every link's range at a glance, once the run has finished.
import fields
import extra/data_table
import ../drawing/scene { Verdict }
import ../rules/forest { Forest }
import ../rules/links { Link, Town, cheapest_first }
import ../rules/ranges { range_of }
import ../state/board
import ../state/player
import ../state/selection
import ../words/range_wording
import ./star { Star }

pub data Line { a: Town, b: Town, name: Text, price: Int, verdict: Verdict, holds: Text }
pub Line is fields.Fields

pub view RangeTable() {
  // The last column also takes whatever width is left.
  live columns = [
    data_table.column("name", "Link", width: 66),
    data_table.column("price", "Price", width: 66, numeric: true),
    data_table.column("verdict", "Stays", width: 82),
    data_table.column("holds", "At prices", sortable: false, width: 64),
  ]
  live lines = cheapest_first(board.offered).map(link => line_for(link, player.answer))
  live table =
    data_table.table(@lines, line => line.name, @columns, default_sort: "price", is_paged: false)

  <hgroup>
    <h2>"Room to move"</h2><p>"How far each price could go, if the others stay put."</p>
  </hgroup>
  <data_table.Table table={@table} label="Room to move" class="ranges" cards={false}>
    view cell(line, field) {
      match field {
        "name" => <button
          class="plain row-link"
          aria-current={selection.link?.name() == line.name}
          on.click={selection.select(:link(line.a, line.b))}
        >
          {line.name}
          if board.as_tried.link_between(line.a, line.b) is some(link) { <Star link={link}/> }
        </button>
        "verdict" => <span class={line.verdict.name}>{line.verdict.name}</span>
        else => "{@table.cell_text(line, field)}"
      }
    }
  </data_table.Table>
}

fn line_for(link: Link, answer: Forest) -> Line {
  limit = range_of(link, answer).limit(link)
  Line {
    a: link.a,
    b: link.b,
    name: link.name(),
    price: link.price,
    verdict: if limit.is_accepted() { :accepted } else { :rejected },
    holds: range_wording.in_brief(limit),
  }
}
