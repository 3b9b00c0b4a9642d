// Reads what the student has typed, or fails with its first mistake.
import ../rules/problem { Problem }
import ./lists { read_list }
import ./mistakes { Mistake }
import ./tokens { lines_of }

pub fn read_problem(text: Str) -> Problem {
  problem = read_list(lines_of(text))
  if problem.towns.is_empty() { fail Mistake { line: none, fault: :no_towns } }
  problem
}
