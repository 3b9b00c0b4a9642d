import ../rules/examples { Example }
import ../rules/invent
import ./map_helpers { map_of, packed, scattered }

test "two links that cross at their middles keep both prices off the crossing" {
  square = map_of("v1_A100x100_B400x100_C400x400_D100x400_AC1_BD2")
  expect roads_of(square).map(road => (road.label.at.x, road.label.at.y))
    == [(220.0, 220.0), (280.0, 220.0)]
}

test "a link bows round a town that's in its way, and takes its price along" {
  row = map_of("v1_A100x100_B200x100_C300x100_AB1_BC2_AC3")
  expect roads_of(row).map(road => (road.label.at.x.round(), road.label.at.y.round()))
    == [(150.0, 100.0), (250.0, 100.0), (200.0, 150.0)]
}

test "two links that bow along one row take opposite sides" {
  row = map_of("v1_A100x300_B300x300_C500x300_D700x300_AC1_AD2")
  expect roads_of(row).map(road => road.label.at.y.round()) == [350.0, 250.0]
}

test "a link is straight where nothing's in its way" (seed: Int) {
  for drawn in Example.all.map(it => it.network()) + [invent.random_network(seed)] {
    expect roads_of(drawn).all(road => road.course.size == 2)
  }
}

test "a link joins its own two towns, touches no other, and stays on the map" (seed: Int) {
  for drawn in [scattered(seed), packed(seed)] {
    for road in roads_of(drawn) {
      expect road.course.first() == Point.at(drawn.spot(road.link.a))
      expect road.course.last() == Point.at(drawn.spot(road.link.b))
      expect road.course.all(point => 0.0 < point.x < 1000.0 and 0.0 < point.y < 600.0)
      others =
        drawn.towns().filter(it => not road.link.touches(it)).map(it => Point.at(drawn.spot(it)))
      for i in 1..road.course.size {
        for part in 0..50 {
          point = road.course[i - 1].toward(road.course[i], F64(part) / 50.0)

          // A town's ring reaches 20.5 from its middle, and the thickest line 5.5 from its own.
          expect others.all(town => town.distance_to(point) > 26.0)
        }
      }
    }
  }
}

test "a price is clear of the towns, and is on its link or tied to it" (seed: Int, is_phone: Bool) {
  scale = if is_phone { 1.6 } else { 1.0 }
  for drawn in [scattered(seed), packed(seed)] {
    for Road { link, course, label } in roads_of(drawn, marker_scale: scale) {
      foot = label.anchor else label.at
      gaps = List.filled_by(
        course.size - 1,
        i => foot.distance_to(foot.nearest_between(course[i], course[i + 1])),
      )
      expect gaps.any(gap => gap < 0.01)

      reach = F64(labels.tag_half_width(link.price)) * scale
      for town in drawn.towns().map(it => Point.at(drawn.spot(it))) {
        x = town.x.clamp(label.at.x - reach, label.at.x + reach)
        y = town.y.clamp(label.at.y - 12.0 * scale, label.at.y + 12.0 * scale)
        expect town.distance_to(Point { x, y }) >= 20.5 * scale
      }
    }
  }
}

// These go point by point along each link, and share nothing with the search that they check.
fn dots_along(course: [Point]) -> List<Point> {
  var dots = List<Point>()
  for i in 1..course.size {
    count = course[i - 1].distance_to(course[i]).ceil().to_int() else panic("it's on the map")
    for part in 0..count {
      dots.push(course[i - 1].toward(course[i], F64(part) / F64(count)))
    }
  }

  dots
}

fn is_within(room: F64, label: Label, point: Point) -> Bool {
  across = max((point.x - label.at.x).abs() - label.half_width, 0.0)
  down = max((point.y - label.at.y).abs() - label.half_height, 0.0)
  across * across + down * down < room * room
}

fn are_within(room: F64, one: Label, other: Label) -> Bool {
  half_width = one.half_width + other.half_width
  is_within(
    room,
    Label { ..one, half_width, half_height: one.half_height + other.half_height },
    other.at,
  )
}

test "a price is on another link only if its own has no clear place" (seed: Int, size: u8) {
  set_time_limit(120s)
  scale = [1.0, 1.2, 1.6][size % 3]
  for drawn in [scattered(seed), packed(seed)] {
    all_roads = roads_of(drawn, marker_scale: scale)
    towns = drawn.towns().map(it => Point.at(drawn.spot(it)))
    for road in all_roads {
      others = all_roads.filter(it => it.link != road.link)
      dots = others.flat_map(it => dots_along(it.course))
      if not dots.any(dot => is_within(1.9, road.label, dot)) { continue }
      for at in dots_along(road.course) {
        label = Label { ..road.label, at }
        expect towns.any(town => is_within(19.0 * scale + 4.0, label, town))
          or others.any(it => are_within(4.0, label, it.label))
          or dots.any(dot => is_within(4.0, label, dot))
          or min(at.x, 1000.0 - at.x) < label.half_width + 4.0
          or min(at.y, 600.0 - at.y) < label.half_height + 4.0
      }
    }
  }
}

test "a price finds the one gap on its link, even near an end" {
  fence = map_of(
    "v1_A60x300_B460x300_C180x100_D180x500_E240x100_F240x500_G300x100_H300x500"
      + "_I360x100_J360x500_K420x100_L420x500_AB1234_CD1_EF1_GH1_IJ1_KL1"
  )
  label = roads_of(fence, marker_scale: 1.2)[0].label
  expect label.at.y == 300.0 and label.at.x + label.half_width <= 170.0
}
