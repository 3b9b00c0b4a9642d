// Each method's tab has a small map of its own forest, with as many links as the one on show.
import widgets/tabs
import ../drawing/points { path_through }
import ../drawing/roads { course_from }
import ../rules/links { Link }
import ../rules/methods { Method }
import ../rules/network { map_height, map_width }
import ../state/board
import ../state/player

pub view MethodTabs() {
  <tabs.Tabs
    id="methods"
    class="methods"
    aria-label="Method"
    items={Method.all}
    selected={player.method}
    on.select={player.choose(value)}
  >
    view label(method) {
      forest = player.runs[Int(method)][player.position_in(method)].forest
      <svg viewBox="0 0 {map_width} {map_height}" aria-hidden="true">
        <path class="offered" d={lines_for(board.offered)}/>
        <path class="built" id="built-{method.name}" d={lines_for(forest.accepted)}/>
      </svg>
      <b>{method.title}</b>
      <small class="subtotal">
        if player.is_finished { "Total {forest.total()}" } else { "{forest.total()} so far" }
      </small>
    }
  </tabs.Tabs>
}

fn lines_for(chosen: [Link]) -> Text {
  chosen.map(link => path_through(course_from(link.a, link.b, board.all_roads))).join("")
}
