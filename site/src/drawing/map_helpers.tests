import random
import ../rules/helpers { wide_links }
import ../rules/links { Link, every_town }
import ../rules/network { Network, Spot }
import ../rules/notation
import ./points { Point }

pub fn map_of(text: Str) -> Network { notation.parse(text) else panic("{text} is miswritten") }

// The links' towns stand in rows from a corner, with these steps across and down.
pub fn in_rows(offered: [Link], columns: Int, corner: Spot, steps: (Int, Int)) -> Network {
  var drawn = Network()
  for town in every_town.filter(it => offered.any(link => link.touches(it))) {
    (x, y) = (corner.x + town % columns * steps.0, corner.y + town / columns * steps.1)
    drawn.place(town, Spot { x, y })
  }

  for link in offered { drawn.add_link(link) }
  drawn
}

// Which side of a line a point is on. This shares no code with `lines_cross`.
pub fn is_left(from: Point, to: Point, point: Point) -> Bool {
  (to.x - from.x) * (point.y - from.y) > (to.y - from.y) * (point.x - from.x)
}

// Puts a wide network's towns anywhere, so its links and its pieces cross each other. Half of the
// maps are on a grid, where towns line up and several borders meet at a point.
pub fn scattered(seed: Int) -> Network {
  var generator = random.new(seed)
  var offered = wide_links(seed)
  offered.truncate(1 + generator.below(30))
  pitch = if generator.below(2) == 0 { 1 } else { 60 }
  var drawn = Network()
  for town in every_town.filter(it => offered.any(link => link.touches(it)) or it == 0) {
    while not drawn.has(town) {
      spot = Spot {
        x: 40 + generator.below(921) / pitch * pitch,
        y: 40 + generator.below(521) / pitch * pitch,
      }

      drawn.place(town, spot) catch _ { continue }
    }
  }

  for link in offered { drawn.add_link(link) }
  drawn
}

// All the towns, as close as they can be, in a block that may be against an edge or a corner.
pub fn packed(seed: Int) -> Network {
  var generator = random.new(seed)
  (left, top) = ([40, 300, 570][generator.below(3)], [40, 200, 401][generator.below(3)])
  var drawn = Network()
  for town in every_town {
    row = town / 7
    drawn.place(town, Spot { x: left + town % 7 * 60 + row % 2 * 30, y: top + row * 53 })
  }

  for link in wide_links(seed) { drawn.add_link(link) }
  drawn
}
