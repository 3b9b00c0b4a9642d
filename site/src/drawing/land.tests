import ../rules/examples { Example }
import ../rules/kruskal

fn turn(from: Point, to: Point, point: Point) -> Bool {
  (to.x - from.x) * (point.y - from.y) > (to.y - from.y) * (point.x - from.x)
}

fn crossings(from: Point, to: Point, sides: [Side]) -> Int {
  var count = 0
  for side in sides {
    for i in 1..side.points.size {
      (p, q) = (side.points[i - 1], side.points[i])
      if turn(from, to, p) != turn(from, to, q) and turn(p, q, from) != turn(p, q, to) {
        count += 1
      }
    }
  }

  count
}

test "a link ends up over the drawn border just when it crosses the divide" {
  for example in Example.all {
    drawn = example.network()
    steps = kruskal.run(drawn.links)
    answer = steps[steps.size - 1].forest
    land = territories(drawn, answer)
    for divide in answer.reasons {
      sides = border(land, divide)
      for link in drawn.links {
        count = crossings(Point.at(drawn.spot(link.a)), Point.at(drawn.spot(link.b)), sides)
        expect (count % 2 == 1) == divide.is_crossed_by(link)
      }
    }
  }
}

test "no border is drawn between two towns on the same side" {
  drawn = Example.small.network()
  steps = kruskal.run(drawn.links)
  sides = border(territories(drawn, steps[steps.size - 1].forest), steps[2].forest.divide_around(3))
  counts =
    drawn.links.map(it => crossings(Point.at(drawn.spot(it.a)), Point.at(drawn.spot(it.b)), sides))

  // The divide is around D and E, so only C–D and C–E meet it.
  expect counts == [0, 0, 0, 1, 1, 0]
}

test "each town stands in its own territory and no other" (spots: List<network.Spot>) {
  var drawn = Network()
  for spot in spots {
    town = drawn.add_town(spot) catch _ { continue }
    if town % 3 != 0 { drawn.connect(town, town - 1) }
  }

  steps = kruskal.run(drawn.links)
  out_at_sea = Point { x: -701.3, y: -333.7 }
  for territory in territories(drawn, steps[steps.size - 1].forest) {
    for town in drawn.towns() {
      is_inside = crossings(Point.at(drawn.spot(town)), out_at_sea, territory.sides) % 2 == 1
      expect is_inside == (town == territory.town)
    }
  }
}
