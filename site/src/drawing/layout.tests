import ../rules/examples { Example }
import ../rules/helpers { all_linked, links_of, wide_links, with_ticks }
import ../rules/invent
import ../rules/links { every_town }
import ./map_helpers { is_left }
import ./roads { Road, roads_of }

fn meet(one: Road, other: Road) -> Bool {
  for i in 1..one.course.size {
    for j in 1..other.course.size {
      (p, q, r, s) = (one.course[i - 1], one.course[i], other.course[j - 1], other.course[j])
      if [p, q].any(end => end.distance_to(r) < 0.1 or end.distance_to(s) < 0.1) { continue }
      if is_left(p, q, r) != is_left(p, q, s) and is_left(r, s, p) != is_left(r, s, q) {
        return true
      }
    }
  }

  false
}

fn prices_overlap(one: Road, other: Road) -> Bool {
  (one.label.at.x - other.label.at.x).abs() < one.label.half_width + other.label.half_width + 2.0
    and (one.label.at.y - other.label.at.y).abs() < 2.0 * one.label.half_height + 2.0
}

// Counts pairs of links, as they're drawn once they've been laid out.
fn count_pairs(offered: [Link], is_counted: fn(Road, Road) -> Bool) -> Int {
  drawn = roads_of(lay_out(Problem([], offered)))
  var count = 0
  for at, later in drawn {
    count += drawn[..at].count(earlier => is_counted(earlier, later))
  }

  count
}

fn relettered(offered: [Link], seed: Int) -> List<Link> {
  var generator = random.new(seed)
  letters = generator.sample(every_town, max_towns)
  offered.map(link => {
    (one, other) = (letters[link.a], letters[link.b])
    Link { a: min(one, other), b: max(one, other), price: link.price }
  })
}

expect count_pairs(links_of("CD4 AD5 BC2 AB3"), meet) == 0

test "the first example has at most two crossings, with its own letters or others" {
  offered = Example.island.network().links
  expect count_pairs(offered, meet) <= 2
  for seed in 0..10 { expect count_pairs(relettered(offered, seed), meet) <= 2 }
}

test "a random map's links, which needn't cross, have at most two crossings" {
  expect count_pairs(invent.random_network(each(0..10)).links, meet) <= 2
}

test "these rings, chains and trees are untangled" {
  count = each(5, 9, 14, 20, 26)
  chain = List.filled_by(count - 1, n => Link { a: n, b: n + 1, price: 1 })
  tree = List.filled_by(count - 1, n => Link { a: n / 2, b: n + 1, price: 1 })
  ring = chain + [Link { a: 0, b: count - 1, price: 1 }]
  expect count_pairs(relettered(each(ring, chain, tree), count), meet) == 0
}

test "up to seven towns, all linked, have room for every price" {
  expect count_pairs(all_linked(each(3..8), each(7, 77, 777)), prices_overlap) == 0
}

test "the towns are spread over the map" {
  drawn = lay_out(
    each(Problem([], all_linked(4, 7)), Problem([], all_linked(26, 7)), Problem(every_town, []))
  )
  spots = drawn.towns().map(town => drawn.spot(town))
  expect spots.any(it => it.x < 300) and spots.any(it => it.x > 700)
  expect spots.any(it => it.y < 200) and spots.any(it => it.y > 400)
}

test "the order of the links makes no difference to the spots" {
  offered = wide_links(each(0..5))
  expect lay_out(Problem([], offered)) == lay_out(Problem([], offered.reversed()))
}

test "ticks make no difference to the spots" {
  seed = each(0..4)
  offered = wide_links(seed)
  (plain, ticked) = (lay_out(Problem([], offered)), lay_out(Problem([], with_ticks(offered, seed))))
  expect plain.towns().all(town => plain.spot(town) == ticked.spot(town))
}
