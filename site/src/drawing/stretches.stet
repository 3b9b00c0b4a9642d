// The straight parts of every link, filed under the squares of the map that they're in. The largest
// map has thousands, which is too many to try each place for a price against them all.
import ../rules/network { map_height, map_width }
import ./points { Point }

const square_size = 40
const columns = map_width / square_size
const rows = map_height / square_size

// `owner` is its course's position in the list. `across` and `down` lead from its middle to an end.
type Stretch { owner: Int, x: F64, y: F64, across: F64, down: F64, half_length: F64 }

pub type Stretches { squares: List<List<Stretch>> }

pub fn Stretches.of(courses: [List<Point>]) -> Stretches {
  var squares = List.filled_by(columns * rows, _ => List<Stretch>())
  for owner, course in courses {
    for i in 1..course.size {
      Point { x, y } = course[i - 1].toward(course[i], 0.5)
      (across, down) = (course[i].x - x, course[i].y - y)
      stretch = Stretch { owner, x, y, across, down, half_length: across.hypot(down) }
      for row in row_at(y - down.abs())..=row_at(y + down.abs()) {
        for column in column_at(x - across.abs())..=column_at(x + across.abs()) {
          squares[row * columns + column].push(stretch)
        }
      }
    }
  }

  Stretches { squares }
}

// An upright box has to move at least this far to be off every course but its own. It's 0 if it's
// off them already.
pub fn Stretches.depth_in(self, own: Int, middle: Point, half_width: F64, half_height: F64) -> F64 {
  for row in row_at(middle.y - half_height)..=row_at(middle.y + half_height) {
    for column in column_at(middle.x - half_width)..=column_at(middle.x + half_width) {
      var deepest = 0.0
      for stretch in @squares[row * columns + column] {
        if stretch.owner != own {
          deepest = max(deepest, stretch.depth_in(middle, half_width, half_height))
        }
      }

      if deepest > 0.0 { return deepest }
    }
  }

  0.0
}

// The outer squares take in whatever is beyond the edge of the map.
fn column_at(x: F64) -> Int { (x / F64(square_size)).to_int_clamped(0, columns - 1) }

fn row_at(y: F64) -> Int { (y / F64(square_size)).to_int_clamped(0, rows - 1) }

// How far an upright box would have to move to be off this stretch, or 0 if it's off it already.
fn Stretch.depth_in(self, middle: Point, half_width: F64, half_height: F64) -> F64 {
  (dx, dy) = (middle.x - @x, middle.y - @y)
  sideways = half_width + @across.abs() - dx.abs()
  if sideways <= 0.0 { return 0.0 }
  upward = half_height + @down.abs() - dy.abs()
  if upward <= 0.0 { return 0.0 }

  reach = half_width * @down.abs() + half_height * @across.abs()
  square_on = reach - (dx * @down - dy * @across).abs()
  if square_on <= 0.0 { 0.0 } else { min(min(sideways, upward), square_on / @half_length) }
}
