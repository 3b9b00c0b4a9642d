import browser
import ../drawing/land
import ../drawing/points { Point, path_through }
import ../drawing/roads { loop_round }
import ../drawing/scene { Layer }
import ../rules/network { map_height, map_width }
import ../state/board
import ../state/gestures
import ../state/player
import ../state/selection { Selection }
import ./markers { PickArrow, PriceTag, RaisedLinks, RoadLine, TownMarker }
import ./terrain { Terrain }

pub view NetworkMap() {
  // A marker notes here that it was pressed, and then the event bubbles up to the map.
  var pressed: Selection? = none
  live territories = land.territories(board.as_drawn, player.answer)
  live scene = player.scene

  <svg
    id="map"
    class="tool-{gestures.tool.name}"
    viewBox="0 0 {map_width} {map_height}"
    style.--marker-scale={board.marker_scale}
    role="group"
    tabindex="-1"
    aria-label="Map of the network"
    on.pointerdown={
      target = @pressed.take()
      if event.button == 0 { gestures.press(event.id, target, point_under(event)) }
    }
    on.pointermove={gestures.drag(event.id, point_under(event))}
    on.pointerup={release(event)}
    on.pointercancel={gestures.cancel()}
    on.touchstart={if stops_a_flick(event) { gestures.cancel() }}
    on.touchmove={if gestures.can_drag { event.prevent_default() }}
  >
    <Terrain territories={@territories} all_roads={board.all_roads} scene={@scene}/>
    if @scene.reason is some(:loop_through(route)) {
      <path class="loop" d="{path_through(loop_round(route, board.all_roads))}Z"/>
    }
    for road in board.all_roads key road.link.name() {
      <RoadLine road={road} scene={@scene} on.press={@pressed = :link(road.link.a, road.link.b)}/>
    }
    for pick in @scene.picks key pick.town { <PickArrow pick={pick} scene={@scene}/> }
    if gestures.sketch is some((from, to)) {
      <path class="sketch" d={path_through([Point.at(from), Point.at(to)])}/>
      <circle class="sketch" cx={to.x} cy={to.y} r="25"/>
    }
    for road in board.all_roads key road.link.name() {
      <PriceTag road={road} scene={@scene} on.press={@pressed = :link(road.link.a, road.link.b)}/>
    }
    for layer in Layer.all.filter(it => it != :ground) {
      <RaisedLinks layer={layer} scene={@scene} on.press={@pressed = :link(value.a, value.b)}/>
    }
    for town in board.towns {
      at = Point.at(board.as_drawn.spot(town))
      <TownMarker town={town} at={at} scene={@scene} on.press={@pressed = :town(town)}/>
    }
  </svg>
}

fn release(event: PointerEvent) {
  is_on_map = 0.0 <= event.x <= event.width and 0.0 <= event.y <= event.height
  if gestures.tool == :draw and not is_on_map { return gestures.cancel() }

  // A new link's price can be typed straight away, except where that would raise a keyboard.
  if gestures.release(event.id) and not event.touch { Window.focus("price") }
}

// While the page is still moving, the browser keeps a touch for itself, and it isn't meant as a
// tap.
fn stops_a_flick(touch: BasicEvent) -> Bool { browser.event_of(touch.handle)?.cancelable == false }

// The map is scaled to fit its element, and centered there.
fn point_under(event: PointerEvent) -> Point {
  (width, height) = (F64(map_width), F64(map_height))
  scale = min(event.width / width, event.height / height)
  Point {
    x: (event.x - event.width / 2.0) / scale + width / 2.0,
    y: (event.y - event.height / 2.0) / scale + height / 2.0,
  }
}
