import ../drawing/scene { Scene }
import ../words/phrases { Caption }

pub view Explanation(caption: Caption, shown: Scene? = none) {
  <div class="explanation {caption.tone.name}">
    <div role="status">
      <h2>{caption.headline}</h2>
      <p>{caption.detail}</p>
    </div>
    if shown is some(moment) and moment.reason is some(reason) {
      <ul class="evidence">
        <li class="muted">
          if reason is :divide(_) { "Across the divide" } else { "Round the loop" }
        </li>
        for link in moment.evidence() key link.name() {
          <li class="exhibit as-{moment.role(link).name}">
            "{link.name()} " <b>"{link.price}"</b>
          </li>
        }
      </ul>
    }
  </div>
}
