import ../drawing/scene { Scene }
import ../rules/links { has_ticks }
import ../state/board
import ../words/phrases { Caption }
import ./star { Star, star }

pub view Explanation(caption: Caption, scene: Scene? = none) {
  <div class="explanation {caption.tone.name}">
    <div role="status">
      <h2>{caption.headline}</h2>
      <p>{caption.detail}</p>
    </div>
    if scene is some(it) and it.reason is not none {
      <Evidence scene={it}/>
    } else {
      <Legend/>
    }
  </div>
}

view Evidence(scene: Scene) {
  <ul class="evidence">
    <li class="muted">
      if scene.reason is some(:divide(_)) { "Across the divide" } else { "Round the loop" }
    </li>
    for link in scene.evidence() key link.name() {
      <li class="exhibit as-{scene.role(link).name}">
        "{link.name()} " <b>"{link.price}"</b><Star link={link}/>
      </li>
    }
  </ul>
}

view Legend() {
  <ul class="legend" aria-hidden="true">
    <li class="for-accepted">"Accepted"</li>
    <li class="for-rejected">"Rejected"</li>
    if has_ticks(board.offered) { <li class="for-tick">"{star} Must be built"</li> }
    <li class="for-divide">"Divide"</li>
    <li class="for-loop">"Loop"</li>
    <li class="for-group">"Joined towns share a color"</li>
  </ul>
}
