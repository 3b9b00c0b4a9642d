import ../rules/examples { Example }
import ../rules/helpers { Sketch, networks_from, reached_from }
import ../rules/invent
import ../rules/kruskal
import ../rules/links { Link, letter }
import ../rules/methods
import ../rules/problem { Problem }
import ../rules/routes { divide_without }
import ../rules/steps { answer_of }
import ./layout { lay_out }
import ./map_helpers { is_left, map_of, packed, scattered }

fn land_of(drawn: Network) -> List<Territory> {
  territories(drawn, answer_of(kruskal.run(drawn.links)))
}

fn crossings(from: Point, to: Point, sides: [Side]) -> Int {
  var count = 0
  for side in sides {
    for i in 1..side.points.size {
      (p, q) = (side.points[i - 1], side.points[i])
      if is_left(from, to, p) != is_left(from, to, q) and is_left(p, q, from) != is_left(p, q, to) {
        count += 1
      }
    }
  }

  count
}

// Tries the divides of all three methods, and those that go with the ranges.
fn expect_true_borders(drawn: Network, start: Town) {
  (land, all_roads) = (land_of(drawn), roads.roads_of(drawn))
  answers = methods.run_all(drawn, start).map(steps => answer_of(steps))
  accepted = answers[0].accepted
  shown = answers.flat_map(it => it.reasons) + accepted.map(it => divide_without(it, accepted))
  for divide in Set.of(shown) {
    sides = border(land, divide, all_roads)
    for road in all_roads {
      var count = 0
      for i in 1..road.course.size {
        count += crossings(road.course[i - 1], road.course[i], sides)
      }

      expect (count % 2 == 1) == divide.is_crossed_by(road.link)
    }
  }
}

test "a link ends up over the drawn border just when it crosses the divide" {
  for example in Example.all { expect_true_borders(example.network(), 0) }
}

test "the borders are true on a random map" (seed: Int, start: Town) {
  expect_true_borders(invent.random_network(seed), start)
}

test "the borders are true wherever the towns are" (seed: Int, start: Town) {
  expect_true_borders(scattered(seed), start)
}

test "the borders are true where links have to wind between the towns" {
  expect_true_borders(packed(each(0..12)), 0)
}

test "the borders are true where pieces are tangled" {
  // Another piece cuts E off from F.
  expect_true_borders(map_of("v1_E800x100_F800x500_G700x300_H950x300_EF2_GH2"), 4)

  // A's channel cuts further into one of two neighbors, and a link goes through the notch.
  expect_true_borders(map_of("v1_A628x490_C299x300_J585x182_R700x381_CJ14_CR39"), 0)
}

test "the border keeps off the coast when no link goes to sea" (seed: Int) {
  for drawn in Example.all.map(it => it.network()) + [invent.random_network(seed)] {
    (land, all_roads) = (land_of(drawn), roads.roads_of(drawn))
    for divide in answer_of(kruskal.run(drawn.links)).reasons {
      expect border(land, divide, all_roads).all(side => side.neighbor is not none)
    }
  }
}

test "no border is drawn between two towns on the same side" {
  drawn = Example.small.network()
  steps = kruskal.run(drawn.links)
  sides = border(land_of(drawn), steps[2].forest.divide_around(3), roads.roads_of(drawn))
  counts =
    drawn.links.map(it => crossings(Point.at(drawn.spot(it.a)), Point.at(drawn.spot(it.b)), sides))

  // The divide is around D and E, so only C–D and C–E meet it.
  expect counts == [0, 0, 0, 1, 1, 0]
}

test "each town stands in its own territory and no other" (spots: List<network.Spot>) {
  var drawn = Network()
  for spot in spots {
    town = drawn.add_town(spot) catch _ { continue }
    if town % 3 != 0 { drawn.connect(town, town - 1) }
  }

  out_at_sea = Point { x: -701.3, y: -333.7 }
  for territory in land_of(drawn) {
    for town in drawn.towns() {
      is_inside = crossings(Point.at(drawn.spot(town)), out_at_sea, territory.sides) % 2 == 1
      expect is_inside == (town == territory.town)
    }
  }
}

fn gap_between(one: Territory, other: Territory) -> F64 {
  (near, far) = (one.sides.flat_map(it => it.points), other.sides.flat_map(it => it.points))
  var least = 1e9
  for p in near {
    for q in far {
      least = min(least, (p.x - q.x) * (p.x - q.x) + (p.y - q.y) * (p.y - q.y))
    }
  }

  least.sqrt()
}

// The towns on each island, going by which outlines touch.
fn islands(drawn: Network) -> List<Text> {
  land = land_of(drawn)
  var touching = List<Link>()
  for at, later in land {
    for earlier in land[..at] {
      if gap_between(earlier, later) < 0.01 {
        touching.push(Link { a: earlier.town, b: later.town, price: 0 })
      }
    }
  }

  firsts = drawn.towns().filter(town => reached_from(town, touching)[0] == town)
  firsts.map(town => reached_from(town, touching).map(letter).join(""))
}

expect islands(Example.archipelago.network()) == ["ABCDE", "FGHI", "JK", "L"]

test "where two pieces cross, one is cut in two so that they don't share an island" {
  expect islands(map_of("v1_E800x100_F800x500_G700x300_H950x300_EF2_GH2")) == ["E", "F", "GH"]
}

test "there's always water between two pieces" (seed: Int) {
  drawn = scattered(seed)
  land = land_of(drawn)
  for at, later in land {
    piece = reached_from(later.town, drawn.links)

    // Their two beaches take up 9 of this.
    expect land[..at].all(it => piece.has(it.town) or gap_between(it, later) > 15.0)
  }
}

test "a link's ends are on one island, unless another piece has a town near it" (seed: Int) {
  drawn = scattered(seed)
  found = islands(drawn)
  for link in drawn.links {
    (from, to) = (Point.at(drawn.spot(link.a)), Point.at(drawn.spot(link.b)))
    (middle, reach) = (from.toward(to, 0.5), from.distance_to(to) / 2.0 + 35.0)
    near = drawn.towns().filter(town => Point.at(drawn.spot(town)).distance_to(middle) < reach)
    piece = reached_from(link.a, drawn.links)
    if near.all(town => piece.has(town)) {
      expect found.any(it => it.contains(letter(link.a)) and it.contains(letter(link.b)))
    }
  }
}

test "a typed map has one island for each piece" (sketch: Sketch, seed: Int, lone: List<Town>) {
  for offered in networks_from(sketch, seed) {
    // Links are dropped so that there are several pieces.
    classes = 1 + seed.floor_mod(3)
    drawn = lay_out(Problem(lone, offered.filter(link => link.a % classes == link.b % classes)))
    pieces = drawn.towns().filter(town => reached_from(town, drawn.links)[0] == town)
    expect islands(drawn).size == pieces.size
  }
}

test "a small piece of a typed map keeps together among many lone towns" {
  drawn = lay_out(Problem(links.every_town[..23], helpers.links_of("AD1 BC1 BD1")))
  expect islands(drawn)[0] == "ABCD" and islands(drawn).size == 20
}

test "a typed map in three pieces is on three islands" {
  drawn = lay_out(Problem([helpers.town("M")], helpers.links_of("XY0 ST7 PS3 PQ2 QT4 PT4")))
  expect islands(drawn) == ["M", "PQST", "XY"]
}
