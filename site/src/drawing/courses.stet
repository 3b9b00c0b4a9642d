// The line that a link follows. It's straight unless a town is in the way, since a link that went
// under one would seem to join it, and would hide the links that do.
import ../rules/network { map_height, map_width, spacing }
import ./points { Point }

const wanted_room = 38.0

// How far the middle of a link may swing to one side, in order of preference.
const bows = [50.0, -50.0, 25.0, -25.0, widest_bow, -widest_bow]
const widest_bow = 70.0
const bow_parts = 14

// Circles of this size never overlap, so there's always a way round one.
const bypass_radius = F64(spacing) / 2.0
const least_room = bypass_radius - 1.0

pub fn course_between(from: Point, to: Point, other_towns: [Point]) -> List<Point> {
  in_the_way = other_towns.count(town => crowding([from, to], [town]) > 0.0)
  if in_the_way == 0 { return [from, to] }

  // Along a row, a link and the next longer one take opposite sides, so that they don't run
  // together.
  side = if in_the_way % 2 == 1 { 1.0 } else { -1.0 }
  choices = bows.map(bow => bowed(from, to, bow * side)).filter(course => course.all(is_on_map))
  in_reach = other_towns.filter(town => {
    town.distance_to(town.nearest_between(from, to)) <= widest_bow + wanted_room
  })

  best = choices.min_by(it => crowding(it, in_reach)) else panic("a small bow fits in the margin")

  stops = best.map(point => kept_clear(point, other_towns))
  var course: List<Point> = [from]
  for i in 1..stops.size { go_round(other_towns, stops[i - 1], stops[i], edit course) }
  course
}

fn bowed(from: Point, to: Point, bow: F64) -> List<Point> {
  List.filled_by(bow_parts + 1, i => {
    share = F64(i) / F64(bow_parts)
    from.toward(to, share).moved(4.0 * bow * share * (1.0 - share), from.degrees_to(to) + 90.0)
  })
}

fn is_on_map(point: Point) -> Bool {
  10.0 <= point.x <= F64(map_width - 10) and 10.0 <= point.y <= F64(map_height - 10)
}

// How far the nearest town reaches into the room that a link wants.
fn crowding(course: [Point], towns: [Point]) -> F64 {
  var room = wanted_room
  for i in 1..course.size {
    for town in towns {
      room = min(room, town.distance_to(town.nearest_between(course[i - 1], course[i])))
    }
  }

  wanted_room - room
}

fn kept_clear(point: Point, towns: [Point]) -> Point {
  town = towns.first_where(it => it.distance_to(point) < least_room) else return point
  town.moved(bypass_radius, town.degrees_to(point))
}

// Adds a stretch to the course, with a bypass round each town that no bow could miss.
fn go_round(towns: [Point], from: Point, to: Point, edit course: List<Point>) {
  for town in towns {
    nearest = town.nearest_between(from, to)

    // The ends have more room than this, so both halves are shorter and the splitting stops.
    if town.distance_to(nearest) >= least_room - 1.0 { continue }
    is_head_on = town.distance_to(nearest) < 0.01
    side = if is_head_on { from.degrees_to(to) + 90.0 } else { town.degrees_to(nearest) }
    corner = town.moved(bypass_radius, side)
    go_round(towns, from, corner, edit course)
    return go_round(towns, corner, to, edit course)
  }

  course.push(to)
}
