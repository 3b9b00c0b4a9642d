// What can be wrong with a typed map.
import ../rules/links { Link, Price, Town, letter, max_price }

pub type Fault =
  | no_towns
  | not_an_entry(Text)
  | not_a_price(Text)
  | stray_star
  | linked_to_itself(Town)
  | two_prices(first: Link, second: Price)
  | two_columns(Town)
  | missing_row(Town)
  | wrong_row(due: Town)
  | extra_row
  | wrong_cell_count(town: Town, found: Int, short: Int, full: Int)
  | cells_disagree(first: Link, second: Price)

// Lines count from 1.
pub data Mistake { line: Size?, fault: Fault }

pub fn Mistake.explanation(self) -> Text {
  if @line is some(line) { "Line {line}: {explain(@fault)}" } else { explain(@fault) }
}

fn explain(fault: Fault) -> Text {
  match fault {
    :no_towns => "There are no towns. Type at least one, or a link such as A-B 4."
    :not_an_entry(entry) =>
      "“{entry}” isn't a town's letter, or two letters and a price such as A-B 4."
    :not_a_price(word) => "“{word}” isn't a price. Use a whole number from 0 to {max_price}."
    :stray_star => "A star can only go once after a price in a list, as in B-D 9*."
    :linked_to_itself(town) => "{letter(town)} can't be linked to itself."
    :two_prices(first, second) => "{first.name()} has two prices, {first.price} and {second}."
    :two_columns(town) => "This begins a table, but it has {letter(town)} twice."
    :missing_row(town) => "This begins a table, but {letter(town)} has no row."
    :wrong_row(due) =>
      "{letter(due)}'s row comes next, so this should begin with that letter alone."
    :extra_row => "The table already has a row for each of its letters."
    :wrong_cell_count(town, found, short, full) => {
      needed = if short == full { "{full}" } else { "{short} or {full}" }
      "{letter(town)}'s row has {found.with_noun("cell", "cells")}, where it needs {needed}."
    }
    :cells_disagree(first, second) =>
      "The two cells for {first.name()} disagree: {cell(first.price)} and {cell(second)}."
  }
}

fn cell(price: Price) -> Text {
  if price == 0 { "no link" } else { "{price}" }
}
