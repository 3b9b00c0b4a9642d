import ../rules/examples { Example }
import ../rules/invent
import ../rules/notation
import ./map_helpers { packed, scattered }

test "two links that cross at their middles keep their prices apart" {
  square = notation.parse("v1_A100x100_B400x100_C400x400_D100x400_AC1_BD2") else panic("unread")
  expect roads_of(square).map(road => (road.label.at.x, road.label.at.y))
    == [(250.0, 250.0), (310.0, 190.0)]
}

test "a link bows round a town that's in its way, and takes its price along" {
  row = notation.parse("v1_A100x100_B200x100_C300x100_AB1_BC2_AC3") else panic("unread")
  expect roads_of(row).map(road => (road.label.at.x.round(), road.label.at.y.round()))
    == [(150.0, 100.0), (250.0, 100.0), (200.0, 150.0)]
}

test "two links that bow along one row take opposite sides" {
  row = map_helpers.map_of("v1_A100x300_B300x300_C500x300_D700x300_AC1_AD2")
  expect roads_of(row).map(road => road.label.at.y.round()) == [350.0, 250.0]
}

test "a link is straight where nothing's in its way" (seed: Int) {
  for drawn in Example.all.map(it => it.network()) + [invent.random_network(seed)] {
    expect roads_of(drawn).all(road => road.course.size == 2)
  }
}

test "a link joins its own two towns, touches no other, and stays on the map" (seed: Int) {
  for drawn in [scattered(seed), packed(seed)] {
    for road in roads_of(drawn) {
      expect road.course.first() == Point.at(drawn.spot(road.link.a))
      expect road.course.last() == Point.at(drawn.spot(road.link.b))
      expect road.course.all(point => 0.0 < point.x < 1000.0 and 0.0 < point.y < 600.0)
      others =
        drawn.towns().filter(it => not road.link.touches(it)).map(it => Point.at(drawn.spot(it)))
      for i in 1..road.course.size {
        for part in 0..50 {
          point = road.course[i - 1].toward(road.course[i], F64(part) / 50.0)

          // A town's ring reaches 20.5 from its middle, and the thickest line 5.5 from its own.
          expect others.all(town => town.distance_to(point) > 26.0)
        }
      }
    }
  }
}

test "a price is clear of the towns, and is on its link or tied to it" (seed: Int, is_phone: Bool) {
  scale = if is_phone { 1.6 } else { 1.0 }
  for drawn in [scattered(seed), packed(seed)] {
    for Road { link, course, label } in roads_of(drawn, marker_scale: scale) {
      foot = label.anchor else label.at
      gaps = List.filled_by(
        course.size - 1,
        i => foot.distance_to(foot.nearest_between(course[i], course[i + 1])),
      )
      expect gaps.any(gap => gap < 0.01)

      reach = F64(labels.tag_half_width(link.price)) * scale
      for town in drawn.towns().map(it => Point.at(drawn.spot(it))) {
        x = town.x.clamp(label.at.x - reach, label.at.x + reach)
        y = town.y.clamp(label.at.y - 12.0 * scale, label.at.y + 12.0 * scale)
        expect town.distance_to(Point { x, y }) >= 20.5 * scale
      }
    }
  }
}
