import ../rules/examples { Example }
import ../rules/invent
import ../rules/notation
import ./map_helpers { packed, scattered }

test "two links that cross at their middles keep their prices apart" {
  square = notation.parse("v1_A100x100_B400x100_C400x400_D100x400_AC1_BD2") else panic("unread")
  expect roads_of(square).map(road => (road.label.x, road.label.y))
    == [(250.0, 250.0), (310.0, 190.0)]
}

test "a link bows round a town that's in its way, and takes its price along" {
  row = notation.parse("v1_A100x100_B200x100_C300x100_AB1_BC2_AC3") else panic("unread")
  expect roads_of(row).map(road => (road.label.x.round(), road.label.y.round()))
    == [(150.0, 100.0), (250.0, 100.0), (200.0, 150.0)]
}

test "a link is straight where nothing's in its way" (seed: Int) {
  for drawn in Example.all.map(it => it.network()) + [invent.random_network(seed)] {
    expect roads_of(drawn).all(road => road.course.size == 2)
  }
}

test "a link joins its own two towns, touches no other, and stays on the map" (seed: Int) {
  for drawn in [scattered(seed), packed(seed)] {
    for road in roads_of(drawn) {
      expect road.course.first() == Point.at(drawn.spot(road.link.a))
      expect road.course.last() == Point.at(drawn.spot(road.link.b))
      expect road.course.all(point => 0.0 < point.x < 1000.0 and 0.0 < point.y < 600.0)
      others =
        drawn.towns().filter(it => not road.link.touches(it)).map(it => Point.at(drawn.spot(it)))
      for i in 1..road.course.size {
        for part in 0..50 {
          point = road.course[i - 1].toward(road.course[i], F64(part) / 50.0)

          // A town's ring reaches 20.5 from its middle, and the thickest line 5.5 from its own.
          expect others.all(town => town.distance_to(point) > 26.0)
        }
      }
    }
  }
}
