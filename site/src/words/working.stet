// A method's whole run as plain text, to hand in.
import ../rules/links { Town }
import ../rules/loops { loop_closed_by }
import ../rules/methods { Method }
import ../rules/problem { Problem }
import ../rules/steps { Step, answer_of }
import ./narration { narrate }
import ./phrases { name_divide, name_loop }

pub fn working_for(problem: Problem, method: Method, start: Town?) -> Text {
  run = method.run(problem.links, start)
  var text = "{method.title}'s method\n"
  for position in 1..run.size {
    headline = narrate(run[position], method, problem.towns).headline
    text.add("{position}. {headline}{reason_for(run[position], problem.towns)}\n")
  }

  text + "Accepted in order: {answer_of(run).accepted.map(link => link.name()).join(", ")}"
}

fn reason_for(step: Step, towns: [Town]) -> Text {
  match step.event {
    :accept(link, _) if link.is_ticked => " (must be built)"
    :accept(_, divide) => " ({name_divide(divide, towns)})"
    :reject(link) => {
      all_ticked = if link.is_ticked { ", whose links are all ticked" } else { "" }
      " ({name_loop(loop_closed_by(link, step.forest))}{all_ticked})"
    }
    else => ""
  }
}
