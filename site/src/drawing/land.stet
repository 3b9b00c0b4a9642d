// Each piece of the network has land of its own, and each town owns the part that's nearest to it.
// That's one island, unless another piece's towns get in the way. A group is then a country, and a
// divide is a border that links can be seen to cross.
import ../rules/divides { Divide }
import ../rules/forest { Forest }
import ../rules/links { Town }
import ../rules/network { Network }
import ./points { Point, lines_cross, path_through }
import ./roads { Road }

const shore_width = 78.0
const channel_width = 34.0
const coast_corners = 36
const wobble_length = 12.0

// The side that leads on from a corner is shared with a neighbor, or else it's coast.
data Corner { point: Point, neighbor: Town? }
pub data Side { points: List<Point>, neighbor: Town? }
pub data Territory { key town: Town, sides: List<Side> }

// The groups of `answer` are the network's pieces.
pub fn territories(network: Network, answer: Forest) -> List<Territory> {
  network.towns().map(town => territory_of(town, network, answer))
}

pub fn Territory.outline(self) -> Text { path_through(@sides.flat_map(side => side.points)) + "Z" }

// The sides that have the divide's inside on one hand, and its outside on the other. Where pieces
// are tangled, a link may leave the inside by sea, and then the border follows the coast as well.
pub fn border(land: [Territory], divide: Divide, roads: [Road]) -> List<Side> {
  sides = land.filter(it => divide.has(it.town)).flat_map(it => it.sides)
  is_left_by_sea = sides.any(side => side.neighbor is none and roads.any(road => side.meets(road)))
  sides.filter(side => match side.neighbor {
    some(neighbor) => not divide.has(neighbor)
    none => is_left_by_sea
  })
}

fn Side.meets(self, road: Road) -> Bool {
  for i in 1..@points.size {
    (from, to) = (@points[i - 1], @points[i])
    for j in 1..road.course.size {
      if lines_cross(from, to, road.course[j - 1], road.course[j]) { return true }
    }
  }

  false
}

fn territory_of(town: Town, network: Network, answer: Forest) -> Territory {
  home = Point.at(network.spot(town))
  var corners = island_around(answer.group_of(town).map(it => Point.at(network.spot(it))))
  for other in network.towns() {
    if other == town { continue }
    neighbor = if answer.are_joined(town, other) { some(other) } else { none }
    corners = nearer_part(corners, home, Point.at(network.spot(other)), neighbor)
  }

  strangers = network.towns()
    .filter(it => not answer.are_joined(town, it))
    .map(it => Point.at(network.spot(it)))
  var sides = List<Side>()
  for i, corner in corners {
    (from, to) = (corner.point, corners[(i + 1) % corners.size].point)
    if corner.neighbor is some(neighbor)
        and shared_stretch(from, to, Point.at(network.spot(neighbor)), strangers)
          is some((first, last)) {
      (start, end) = (from.toward(to, first), from.toward(to, last))
      if first > 0.0 { sides.push(side_between(from, start, none)) }
      sides.push(side_between(start, end, neighbor))
      if last < 1.0 { sides.push(side_between(end, to, none)) }
    } else {
      sides.push(side_between(from, to, none))
    }
  }

  Territory { town, sides }
}

// A channel can cut further into a neighbor's land, which leaves an end of their side as coast.
// This gives the stretch that the neighbor still has, as shares of the way along.
fn shared_stretch(from: Point, to: Point, neighbor: Point, strangers: [Point]) -> (F64, F64)? {
  var first = 0.0, last = 1.0
  for away in strangers {
    at_start = depth_toward(neighbor, away, from) - channel_width / 2.0
    at_end = depth_toward(neighbor, away, to) - channel_width / 2.0
    if at_start < 0.0 and at_end < 0.0 { return none }
    if at_start < 0.0 { first = max(first, at_start / (at_start - at_end)) }
    if at_end < 0.0 { last = min(last, at_start / (at_start - at_end)) }
  }

  if first < last { (first, last) } else { none }
}

// In each direction, the coast is a shore's width beyond the town that's furthest that way.
fn island_around(towns: [Point]) -> List<Corner> {
  List.filled_by(coast_corners, i => {
    angle = (F64(i) * 360.0 / F64(coast_corners)).to_radians()
    (dx, dy) = (angle.cos() * shore_width, angle.sin() * shore_width)
    furthest = towns.max_by(town => town.x * dx + town.y * dy) else panic("an island has a town")
    Corner { point: Point { x: furthest.x + dx, y: furthest.y + dy }, neighbor: none }
  })
}

// Cuts off the land that's nearer to `away`, and leaves a channel if that's on another island.
fn nearer_part(corners: [Corner], home: Point, away: Point, neighbor: Town?) -> List<Corner> {
  setback = if neighbor is none { channel_width / 2.0 } else { 0.0 }
  depths = corners.map(corner => depth_toward(home, away, corner.point) - setback)
  var kept = List<Corner>()
  for i, corner in corners {
    next = (i + 1) % corners.size
    is_kept = depths[i] >= 0.0
    if is_kept { kept.push(corner) }
    if is_kept != (depths[next] >= 0.0) {
      point = corner.point.toward(corners[next].point, depths[i] / (depths[i] - depths[next]))
      kept.push(Corner { point, neighbor: if is_kept { neighbor } else { corner.neighbor } })
    }
  }

  kept
}

// How far a point is on home's side of the line that's midway between the two towns.
fn depth_toward(home: Point, away: Point, point: Point) -> F64 {
  (near, far) = (point.distance_to(home), point.distance_to(away))
  (far * far - near * near) / (2.0 * home.distance_to(away))
}

fn side_between(from: Point, to: Point, neighbor: Town?) -> Side {
  parts = (from.distance_to(to) / wobble_length).ceil().to_int_clamped(1, 200)
  straight = List.filled_by(parts + 1, i => from.toward(to, F64(i) / F64(parts)))
  Side { points: straight.map(wobbled), neighbor }
}

// The shift depends only on the place, so two territories bend their shared side in the same way.
fn wobbled(point: Point) -> Point {
  Point { x, y } = point
  Point {
    x: x + 7.0 * (y / 37.0 + x / 91.0).sin() + 2.5 * (y / 13.0 - x / 29.0).sin(),
    y: y + 7.0 * (x / 43.0 - y / 83.0).sin() + 2.5 * (x / 15.0 + y / 31.0).sin(),
  }
}
