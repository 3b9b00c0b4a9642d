// Where a link's price goes. That's at its middle, unless something else is in the way.
import ../rules/links { Price }
import ../rules/network { map_height, map_width }
import ./points { Point, length_of, point_along }
import ./stretches { Stretches }

// These are the markers' sizes before they're scaled.
pub const town_radius = 19
pub const tag_half_height = 12

pub fn tag_half_width(price: Price) -> Int { 8 + 5 * "{price}".size }

const shares = [0.5, 0.4, 0.6, 0.3, 0.7]
const turns = [-90.0, 90.0, -60.0, 60.0, -120.0, 120.0, -30.0, 30.0, -150.0, 150.0]
const wanted_gap = 10.0

// From the middle of another link, these clear a thin line, an accepted one and a selected one.
const gaps = [2.0, 5.0, wanted_gap]
const least_stride = 0.5

// A price that has no room on its link stands aside, and is tied to it at `anchor`. One that
// `is_clear` is off every other link, and every price that was placed before it.
pub data Label {
  at: Point,
  half_width: F64,
  half_height: F64,
  anchor: Point? = none,
  is_clear: Bool = false,
}

// What a price should keep off: the towns, the other links, and the prices that are placed so far.
pub data Obstacles { towns: [Point], lines: read Stretches, own_line: Int, placed: [Label] }

// The whole map shrinks in a small window, so its towns and prices are enlarged to stay legible.
pub fn marker_scale_for(width: Int, height: Int) -> F64 {
  if width < 600 { 1.6 } else if width < 1200 or height < 760 { 1.2 } else { 1.0 }
}

pub fn place_label(price: Price, course: [Point], obstacles: Obstacles, scale: F64) -> Label {
  length = length_of(course)
  usual = Label {
    at: point_along(course, length / 2.0),
    half_width: F64(tag_half_width(price)) * scale,
    half_height: F64(tag_half_height) * scale,
  }

  on_link = shares.map(share => Label { ..usual, at: point_along(course, share * length) })
  if clear_place(on_link, course, obstacles, scale) is some(label) {
    return Label { ..label, is_clear: true }
  }

  Obstacles { towns, placed, .. } = obstacles
  if best_of(on_link, towns, placed, scale) is some(label) { return label }

  heading = course[0].degrees_to(course[course.size - 1])
  for distance in 20..map_width by 10 {
    aside = turns.map(turn => Label {
      ..usual,
      at: usual.at.moved(F64(distance), heading + turn),
      anchor: usual.at,
    })

    if best_of(aside, towns, placed, scale) is some(label) { return label }
  }

  // Towns block every one of those lines, right to the edge of the map.
  usual
}

// A place on the link with the widest of the gaps that any place there has.
fn clear_place(preferred: [Label], course: [Point], obstacles: Obstacles, scale: F64) -> Label? {
  // The narrowest goes first, so that a link with no room at all is searched only once.
  var best: Label? = none
  for gap in gaps {
    best = search_along(course, preferred[0], obstacles, gap, scale) else return best
  }

  preferred.first_where(label => label.depth_in(obstacles, wanted_gap, scale) == 0.0) else best
}

// Works outward from the middle, both ways, to the nearest place that has this gap round it.
fn search_along(
  course: [Point],
  usual: Label,
  obstacles: Obstacles,
  gap: F64,
  scale: F64,
) -> Label? {
  half = length_of(course) / 2.0
  var back = 0.0, ahead = 0.0
  while min(back, ahead) < half {
    is_back = back <= ahead
    label = Label {
      ..usual,
      at: point_along(course, if is_back { half - back } else { half + ahead }),
    }

    depth = label.depth_in(obstacles, gap, scale)
    if depth == 0.0 { return label }
    stride = max(depth, least_stride)
    if is_back { back += stride } else { ahead += stride }
  }

  none
}

// The label has to move at least this far to have the gap round it. It's 0 if it has that already.
fn Label.depth_in(self, obstacles: Obstacles, gap: F64, scale: F64) -> F64 {
  in_links =
    obstacles.lines.depth_in(obstacles.own_line, @at, @half_width + gap, @half_height + gap)
  if in_links > 0.0 { return in_links }

  for other in obstacles.placed {
    depth = @overlap(other) + gap
    if depth > 0.0 { return depth }
  }

  for town in obstacles.towns {
    depth = (F64(town_radius) + gap) * scale - @distance_to(town)
    if depth > 0.0 { return depth }
  }

  if @is_on_map() { 0.0 } else { least_stride }
}

// A price has to be clear of the towns, but a full map hasn't the room to keep it off other prices.
fn best_of(choices: [Label], towns: [Point], placed: [Label], scale: F64) -> Label? {
  room = F64(town_radius + 2) * scale
  choices
    .filter(label => label.is_on_map() and towns.all(town => label.distance_to(town) >= room))
    .min_by(label => label.overlap_with(placed))
}

fn Label.is_on_map(self) -> Bool {
  @half_width <= @at.x <= F64(map_width) - @half_width
    and @half_height <= @at.y <= F64(map_height) - @half_height
}

fn Label.distance_to(self, point: Point) -> F64 {
  across = max((point.x - @at.x).abs() - @half_width, 0.0)
  across.hypot(max((point.y - @at.y).abs() - @half_height, 0.0))
}

// How far the worst of the others reaches into this one, or into the gap that it wants round it.
fn Label.overlap_with(self, others: [Label]) -> F64 {
  var worst = 0.0
  for other in others { worst = max(worst, @overlap(other) + wanted_gap) }
  worst
}

// This is negative if they're apart.
fn Label.overlap(self, other: Label) -> F64 {
  across = @half_width + other.half_width - (other.at.x - @at.x).abs()
  min(across, @half_height + other.half_height - (other.at.y - @at.y).abs())
}
