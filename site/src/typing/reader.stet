// Reads what the student has typed, or fails with its first mistake.
import ../rules/problem { Problem }
import ./lists { read_list }
import ./mistakes { Mistake }
import ./tables { columns_in, read_table }
import ./tokens { lines_of }

pub fn read_problem(text: Str) -> Problem {
  lines = lines_of(text)
  if lines.first() is some(heading) and columns_in(heading) is some(columns) {
    return read_table(heading, columns, lines[1..])
  }

  problem = read_list(lines)
  if problem.towns.is_empty() { fail Mistake { line: none, fault: :no_towns } }
  problem
}
