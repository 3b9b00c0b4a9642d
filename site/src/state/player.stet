// Which method is showing, and how far it has got.
import ../drawing/scene { Scene }
import ../rules/methods { Method }
import ../rules/steps { answer_of }
import ./board

pub table Speed | label: Str | pause: Duration {
  slow          | "Slow"     | 3500ms
  steady        | "Steady"   | 1800ms
  fast          | "Fast"     | 500ms
}

pub var method = Method.kruskal
pub var speed = Speed.steady
pub var is_playing = false
pub var position = 0

pub live run = @method.run(board.links, 0)
pub live last = @run.size - 1
pub live step = @run[@position]
pub live is_finished = @position == @last
pub live answer = answer_of(@run)
pub live moment = Scene.at(@run, @position)

pub fn go_to(wanted: Int) {
  @is_playing = false
  @position = wanted.clamp(0, @last)
}

pub fn set_speed(wanted: Speed) { @speed = wanted }

pub fn play_or_pause() {
  @is_playing = not @is_playing
  if @is_playing and @is_finished { @position = 0 } else if @is_playing { advance() }
}

fn advance() {
  @position += 1
  if @is_finished { @is_playing = false }
}

task play {
  run while @is_playing
  restart on @speed

  loop {
    await sleep(@speed.pause)
    advance()
  }
}
