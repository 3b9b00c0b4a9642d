import ../rules/network { Spot }

pub data Point { x: F64, y: F64 }

pub fn Point.at(spot: Spot) -> Point { Point { x: F64(spot.x), y: F64(spot.y) } }

pub fn Point.distance_to(self, other: Point) -> F64 { (@x - other.x).hypot(@y - other.y) }

// The point that's this share of the way to another.
pub fn Point.toward(self, other: Point, share: F64) -> Point {
  Point { x: @x + (other.x - @x) * share, y: @y + (other.y - @y) * share }
}

pub fn Point.degrees_to(self, other: Point) -> F64 {
  (other.y - @y).atan2(other.x - @x).to_degrees()
}

pub fn Point.moved(self, distance: F64, degrees: F64) -> Point {
  angle = degrees.to_radians()
  Point { x: @x + distance * angle.cos(), y: @y + distance * angle.sin() }
}

// The nearest point on the straight line between two others.
pub fn Point.nearest_between(self, from: Point, to: Point) -> Point {
  (dx, dy) = (to.x - from.x, to.y - from.y)
  along = (@x - from.x) * dx + (@y - from.y) * dy
  if along <= 0.0 { from } else { from.toward(to, min(along / (dx * dx + dy * dy), 1.0)) }
}

pub fn length_of(line: [Point]) -> F64 {
  var length = 0.0
  for i in 1..line.size { length += line[i - 1].distance_to(line[i]) }
  length
}

// The point that's this far along a line, or else its end.
pub fn point_along(line: [Point], distance: F64) -> Point {
  var left = distance
  for i in 1..line.size {
    stretch = line[i - 1].distance_to(line[i])
    if left < stretch { return line[i - 1].toward(line[i], left / stretch) }
    left -= stretch
  }

  line[line.size - 1]
}

// The `d` attribute of an SVG path through these points.
pub fn path_through(points: [Point]) -> Text {
  "M" + points.map(point => "{point.x.to_fixed(1)},{point.y.to_fixed(1)}").join(" ")
}

pub fn lines_cross(from: Point, to: Point, start: Point, end: Point) -> Bool {
  separates(start, end, from, to) and separates(from, to, start, end)
}

// The line through `from` and `to` passes between the other two points.
fn separates(from: Point, to: Point, one: Point, other: Point) -> Bool {
  (dx, dy) = (to.x - from.x, to.y - from.y)
  (dx * (one.y - from.y) > dy * (one.x - from.x))
    != (dx * (other.y - from.y) > dy * (other.x - from.x))
}
