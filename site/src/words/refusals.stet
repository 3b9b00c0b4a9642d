// Says why an edit couldn't be made.
import ../rules/network { Refusal }

pub table explain(refusal: Refusal) -> Str {
  :no_letters_left => "The map is full: it has a town for every letter."
  :too_close       => "That's too close to another town."
  :no_such_town    => "That town is no longer on the map."
  :already_linked  => "Those towns are linked already."
}
