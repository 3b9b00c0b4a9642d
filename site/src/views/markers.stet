// The things on the map: links, prices, picks and towns.
import ../drawing/labels { tag_half_height, tag_half_width, town_radius }
import ../drawing/points { Point, path_through, point_along }
import ../drawing/roads { Road, course_from, road_between }
import ../drawing/scene { Layer, Scene }
import ../rules/links { Link, Town, letter }
import ../rules/steps { Pick }
import ../state/board
import ../state/gestures
import ../state/selection
import ../words/phrases { priced }
import ./star { star }

pub view RoadLine(road: Road, scene: Scene, on.press) {
  link = road.link

  <g
    class="road {scene.verdict(link).name} as-{scene.role(link).name}"
    class.selected={selection.link == link}
    on.pointerdown={on.press()}
  >
    <path class="verge" d={path_through(road.course)}/>
    <path
      class="line"
      pathLength={if scene.verdict(link) is :accepted { some(1) } else { none }}
      d={path_through(road.course)}
    />
    if road.label.anchor is some(anchor) {
      <path class="tether" d={path_through([anchor, road.label.at])}/>
    }
  </g>
}

// The sizes of a pick's arrow. Each barb of its head sticks out from the side of its shaft.
const shaft_half_width = 3.5
const barb = 7.0
const head_length = 19.0
const least_shaft_length = 20.0
const shaft_length_on_a_bend = 30.0
const tip_to_price = 17.0

// Points out of a group, along the link that it has picked.
pub view PickArrow(pick: Pick, scene: Scene) {
  link = pick.link
  ends = if scene.forest.are_joined(link.a, pick.town) {
    [link.a, link.b]
  } else {
    [link.b, link.a]
  }

  course = course_from(ends[0], ends[1], board.all_roads)
  from = course[0]

  // The arrow stops short of the price. It's straight, so on a link that bends it's kept shorter.
  label = road_between(link.a, link.b, board.all_roads).label
  to_price = from.distance_to(label.anchor else label.at)
  shaft_length = if course.size > 2 {
    shaft_length_on_a_bend
  } else {
    max(to_price - (tip_to_price + head_length), least_shaft_length)
  }

  degrees = from.degrees_to(point_along(course, shaft_length + head_length))

  <path
    class="pick"
    transform="translate({from.x} {from.y}) rotate({degrees.to_fixed(0)})"
    d={arrow_outline(shaft_length)}
  />
}

// An arrow that starts at the origin, and points right.
fn arrow_outline(shaft_length: F64) -> Text {
  half_width = shaft_half_width + barb
  head = "v-{barb} l{head_length},{half_width} l-{head_length},{half_width} v-{barb}"
  "M0,-{shaft_half_width} H{shaft_length} {head} H0 Z"
}

// SVG draws in the page's order, which is also Tab's. So a link that has to be on top stays where
// it is, and a copy is drawn later, which Tab and screen readers pass over.
pub view RaisedLinks(layer: Layer, scene: Scene, on.press: Link) {
  live raised = board.all_roads.filter(road => scene.layer(road.link, selection.link) == layer)
  live is_crowded = board.all_roads.any(road => not road.label.is_clear)

  <g class="raised" class.crowded={@is_crowded} aria-hidden="true">
    for road in @raised key road.link.name() {
      <RoadLine road={road} scene={scene} on.press={on.press(road.link)}/>
    }
    for pick in scene.picks key pick.town {
      if @raised.any(road => road.link == pick.link) { <PickArrow pick={pick} scene={scene}/> }
    }
    for road in @raised key road.link.name() {
      <PriceFace road={road} scene={scene} on.pointerdown={on.press(road.link)}/>
    }
  </g>
}

pub view PriceTag(road: Road, scene: Scene, on.press) {
  link = road.link
  tick = if link.is_ticked { ", must be built" } else { "" }

  <PriceFace
    road={road}
    scene={scene}
    class="tag"
    data-link={link.name()}
    role="button"
    tabindex="0"
    aria-label="Link {priced(link)}{tick}, {scene.verdict(link).name}"
    on.pointerdown={on.press()}
    on.keydown.enter={gestures.activate(:link(link.a, link.b))}
    on.keydown.space.prevent={gestures.activate(:link(link.a, link.b))}
  />
}

// A star has to fit in the price's own margins, since a wider tag might find no clear place. Square
// corners make room for it, and show the tick where the map is small.
view PriceFace(road: Road, scene: Scene, ...g) {
  link = road.link
  half_width = tag_half_width(link.price)

  <g
    class="price {scene.verdict(link).name} as-{scene.role(link).name}"
    transform="translate({road.label.at.x} {road.label.at.y})"
    ...
  >
    <rect
      x={-half_width}
      y={-tag_half_height}
      width={2 * half_width}
      height={2 * tag_half_height}
      rx={if link.is_ticked { 2 } else { 8 }}
    />
    <text>
      "{link.price}"
      if link.is_ticked { <tspan>{star}</tspan> }
    </text>
  </g>
}

pub view TownMarker(town: Town, at: Point, scene: Scene, on.press) {
  <g
    class="town"
    class.inside={scene.reason is some(:divide(divide)) and divide.has(town)}
    class.looping={scene.reason is some(:loop_through(route)) and route.stops.has(town)}
    transform="translate({at.x} {at.y})"
    class.selected={selection.town == town}
    role="button"
    tabindex="0"
    aria-label="Town {letter(town)}"
    on.pointerdown={on.press()}
    on.keydown.enter={gestures.activate(:town(town))}
    on.keydown.space.prevent={gestures.activate(:town(town))}
  >
    <circle r={town_radius}/>
    <text>{letter(town)}</text>
  </g>
}
