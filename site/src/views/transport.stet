import icons { Icon }
import ../state/player { Speed }

pub view Transport() {
  <div class="transport" role="group" aria-label="Playback">
    <button class="primary play" on.click={player.play_or_pause()}>
      if player.is_playing {
        <Icon name={icons.pause}/>"Pause"
      } else if player.is_finished {
        <Icon name={icons.rotate_ccw}/>"Replay"
      } else {
        <Icon name={icons.play}/>"Play"
      }
    </button>
    <Jump label="Go to the start" to={0}><Icon name={icons.chevron_first}/></Jump>
    <Jump label="Step back" to={player.position - 1}><Icon name={icons.chevron_left}/></Jump>
    <Jump label="Step forward" to={player.position + 1}><Icon name={icons.chevron_right}/></Jump>
    <Jump label="Go to the end" to={player.last}><Icon name={icons.chevron_last}/></Jump>
    <input
      type="range"
      aria-label="Step"
      min="0"
      max={player.last}
      value={player.position}
      on.input={player.go_to(value)}
    />
    <span class="count">"{player.position} / {player.last}"</span>
    <select aria-label="Speed" value={player.speed} on.change={player.set_speed(value)}>
      for speed in Speed.all { <option value={speed.name}>{speed.label}</option> }
    </select>
  </div>
}

view Jump(label: Str, to: Int, children: view()) {
  <button
    class="icon"
    aria-label={label}
    data-tip={label}
    disabled={to.clamp(0, player.last) == player.position}
    on.click={player.go_to(to)}
  >
    children()
  </button>
}
