// Which method is showing, and how far it has got.
import ../drawing/scene { Scene }
import ../rules/links { Town }
import ../rules/methods { Method }
import ../rules/ranges { Range, range_of }
import ../rules/steps { answer_of, judged_by }
import ./board
import ./own_map
import ./selection
import ./typed_price

pub table Speed | label: Str | pause: Duration {
  slow          | "Slow"     | 3500ms
  steady        | "Steady"   | 1800ms
  fast          | "Fast"     | 500ms
}

// A finished run stays finished when the network changes, however many steps it comes to have.
type Place = step(Int) | end

pub var method = Method.kruskal
pub var speed = Speed.steady
pub var is_playing = false
var place = Place.step(0)

// This is none unless the student has chosen a town for Prim's method to start at.
pub var chosen_start: Town? = none

tested claim if @chosen_start is some(town) { own_map.network.has(town) }

pub live runs = methods.run_all(board.as_tried, @chosen_start)
pub live run = @runs[Int(@method)]
pub live last = @run.size - 1
pub live position = if @place is :step(index) { min(index, @last) } else { @last }
pub live step = @run[@position]
pub live is_finished = @position == @last
pub live answer = answer_of(@run)

pub live range: Range? = if @is_finished {
  selection.link.map(link => range_of(link, @answer))
} else {
  none
}

// The step that judged the selected link, if the run has got that far.
pub live verdict_position: Int? = if selection.link is some(link) {
  judged_by(@position, link, @run)
} else {
  none
}

pub live step_scene = Scene.at(@run, @position)

// What the map shows: the step, or else the selected link's range or its verdict.
pub live scene = if selection.link is some(link) and @range is some(range) {
  @step_scene.about(link, range)
} else if @verdict_position is some(earlier) {
  @step_scene.recalling(Scene.at(@run, earlier))
} else {
  @step_scene
}

pub fn go_to(wanted: Int) {
  selection.clear()
  @is_playing = false
  move_to(wanted)
}

// Unlike other moves, this keeps the selection.
pub fn finish() { move_to(@last) }

// The step at which a method has accepted as many links as the one on show.
pub fn position_in(other: Method) -> Int {
  other_run = @runs[Int(other)]
  if other == @method { return @position }
  if @is_finished { return other_run.size - 1 }
  accepted = @step.forest.accepted.size
  other_run.find_where(it => it.forest.accepted.size == accepted) else panic("the methods disagree")
}

pub fn choose(other: Method) {
  matching = position_in(other)
  @method = other
  go_to(matching)
}

pub fn start_prim_at(town: Town) {
  @chosen_start = town
  @method = :prim
  go_to(1)
}

// Another map's towns have nothing to do with the start that was chosen.
pub fn begin_new_map() {
  @chosen_start = none
  go_to(0)
}

pub fn set_speed(wanted: Speed) { @speed = wanted }

pub fn play_or_pause() {
  selection.clear()
  @is_playing = not @is_playing
  if @is_playing {
    move_to(if @is_finished { 0 } else { @position + 1 })
  }
}

fn move_to(wanted: Int) {
  @place = if wanted >= @last { :end } else { :step(max(wanted, 0)) }
  if @is_finished { @is_playing = false }
}

task play {
  run while @is_playing
  restart on @speed

  loop {
    await sleep(@speed.pause)
    move_to(@position + 1)
  }
}

fn rewind_to(step: Int) {
  @is_playing = false
  if @place != :end { @place = :step(step) }
}

// The steps that have been shown may not be true of the new links, unless typing has brought back
// the old ones.
task follow_the_links {
  restart on own_map.network.links

  rewind_to(typed_price.step_to_resume else 0)
}

// Otherwise the next town to be built would take over as the start, along with its letter.
task forget_a_removed_start {
  run while @chosen_start is some(town) and not own_map.network.has(town)

  if @method == :prim { rewind_to(0) }
  @chosen_start = none
}

// What's said about the selection covers the steps' captions, so they'd be missed.
task pause_for_selection {
  run while not selection.is_empty

  @is_playing = false
}
