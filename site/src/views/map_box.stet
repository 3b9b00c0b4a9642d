// The box in which a map is typed.
import extra/code_view { CodeField, Mark }
import widgets/dialog
import ../drawing/layout { lay_out }
import ../rules/problem { Problem }
import ../state/edits
import ../state/new_maps
import ../state/own_map
import ../state/trial
import ../typing/lists { write_list }
import ../typing/mistakes { Mistake }
import ../typing/reader { read_problem }

const list_example = "A-B 3\nA-C 5, B-C 2\nD"
const table_example = "  A B C D\nA -\nB 3 -\nC 5 2 -\nD - - - -"

pub view MapBox(on.close) {
  var text = write_list(Problem.on(own_map.network))
  var mistake: Mistake? = none
  var marks: List<Mark> = []

  // Like any other edit, this ends a trial even if it's refused.
  fn read_text() -> Problem? {
    trial.end()
    @mistake = none
    read_problem(@text) catch found {
      @mistake = found
      if found.line is some(line) {
        @marks = [Mark { line, start: 0, end: @text.lines()[line - 1].size }]
      }

      return none
    }
  }

  fn change_map() {
    typed = read_text() else return
    edits.replace_with(typed.laid_over(own_map.network))
    close_if_showing(typed)
  }

  fn open_new_map() {
    typed = read_text() else return
    if await new_maps.open_new(lay_out(typed)) { close_if_showing(typed) }
  }

  // An edit gives way to another tab's newer map, and then the text is still wanted.
  fn close_if_showing(typed: Problem) {
    if Problem.on(own_map.network) == typed { on.close() }
  }

  // A stray click outside mustn't throw the text away.
  <dialog.AlertDialog class="map-box" aria-label="Your map as text" on.close={on.close()}>
    <h2>"Your map as text"</h2>
    <div class="sides">
      <div class="field">
        <CodeField
          id="typed"
          aria-label="Towns and links"
          aria-invalid={@mistake is not none}
          autofocus
          indent=""
          marks={@marks}
          value={edit @text}
          on.keydown={leave_on_tab(event)}
          on.input={@marks = []}
        />
      </div>
      <div class="examples">
        <figure>
          <figcaption>
            <b>"A list"</b>
            " has links, and any towns without one. If a link must be built, put a star after its price, as in A-B 3*."
          </figcaption>
          <pre>{list_example}</pre>
        </figure>
        <figure>
          <figcaption><b>"A table"</b> " has a dash or 0 for no link."</figcaption>
          <pre>{table_example}</pre>
        </figure>
      </div>
    </div>
    if @mistake is some(found) { <p class="danger" role="alert">{found.explanation()}</p> }
    <footer>
      <button id="first-choice" on.click={on.close()}>"Cancel"</button>
      <button on.click={await open_new_map()}>"Open as a new map"</button>
      <button id="last-choice" class="primary" on.click={change_map()}>"Change this map"</button>
    </footer>
  </dialog.AlertDialog>
}

// The field would keep Tab until Escape is pressed, but here Escape cancels.
fn leave_on_tab(event: KeyEvent) {
  if event.key != "Tab" { return }
  event.prevent_default()
  Window.focus(if event.shift { "last-choice" } else { "first-choice" })
}
