// Where a link's price goes. That's at its middle, unless a town or another price is in the way.
import ../rules/links { Price }
import ../rules/network { map_height, map_width }
import ./points { Point, length_of, point_along }

// These are the markers' sizes before they're scaled.
pub const town_radius = 19
pub const tag_half_height = 12

pub fn tag_half_width(price: Price) -> Int { 8 + 5 * "{price}".size }

const shares = [0.5, 0.4, 0.6, 0.3, 0.7]
const turns = [-90.0, 90.0, -60.0, 60.0, -120.0, 120.0, -30.0, 30.0, -150.0, 150.0]
const wanted_gap = 10.0

// A price that has no room on its link stands aside, and is tied to it at `anchor`.
pub data Label { at: Point, half_width: F64, half_height: F64, anchor: Point? = none }

// The whole map shrinks in a small window, so its towns and prices are enlarged to stay legible.
pub fn marker_scale_for(width: Int, height: Int) -> F64 {
  if width < 600 { 1.6 } else if width < 1200 or height < 760 { 1.2 } else { 1.0 }
}

pub fn place_label(
  price: Price,
  course: [Point],
  towns: [Point],
  placed: [Label],
  scale: F64,
) -> Label {
  length = length_of(course)
  usual = Label {
    at: point_along(course, length / 2.0),
    half_width: F64(tag_half_width(price)) * scale,
    half_height: F64(tag_half_height) * scale,
  }

  on_link = shares.map(share => Label { ..usual, at: point_along(course, share * length) })
  if best_of(on_link, towns, placed, scale) is some(label) { return label }

  heading = course[0].degrees_to(course[course.size - 1])
  for distance in 20..map_width by 10 {
    aside = turns.map(turn => Label {
      ..usual,
      at: usual.at.moved(F64(distance), heading + turn),
      anchor: usual.at,
    })

    if best_of(aside, towns, placed, scale) is some(label) { return label }
  }

  // Towns block every one of those lines, right to the edge of the map.
  usual
}

// A price has to be clear of the towns, but a full map hasn't the room to keep it off other prices.
fn best_of(choices: [Label], towns: [Point], placed: [Label], scale: F64) -> Label? {
  room = F64(town_radius + 2) * scale
  choices
    .filter(label => label.is_on_map() and towns.all(town => label.distance_to(town) >= room))
    .min_by(label => label.overlap_with(placed))
}

fn Label.is_on_map(self) -> Bool {
  @half_width <= @at.x <= F64(map_width) - @half_width
    and @half_height <= @at.y <= F64(map_height) - @half_height
}

fn Label.distance_to(self, point: Point) -> F64 {
  across = max((point.x - @at.x).abs() - @half_width, 0.0)
  across.hypot(max((point.y - @at.y).abs() - @half_height, 0.0))
}

// How far the worst of the others reaches into this one, or into the gap that it wants round it.
fn Label.overlap_with(self, others: [Label]) -> F64 {
  var worst = 0.0
  for other in others {
    across = @half_width + other.half_width - (other.at.x - @at.x).abs()
    down = @half_height + other.half_height - (other.at.y - @at.y).abs()
    worst = max(worst, min(across, down) + wanted_gap)
  }

  worst
}
