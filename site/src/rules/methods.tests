import random
import ./helpers {
  Sketch, all_linked, links_from, links_of, names, networks_with_ticks, story, wide_links,
  with_ticks,
}
import ./links { cheapest_first }

// Counts the pieces by flooding each one, which shares no code with the forest.
fn count_pieces(chosen: [Link]) -> Int {
  var reached = Set<Int>(), pieces = 0
  for source in 0..26 {
    if not reached.has(source) { pieces += 1 }
    var edge: List<Int> = [source]
    while edge.pop() is some(town) {
      if not reached.add(town) { continue }
      for link in chosen {
        if link.a == town { edge.push(link.b) }
        if link.b == town { edge.push(link.a) }
      }
    }
  }

  pieces
}

// Tries every way of leaving links out that doesn't split a piece.
fn least_total(kept: [Link], undecided: [Link]) -> Int {
  link = undecided.first() else return kept.sum(it => it.price)
  rest = undecided[1..]
  with_it = least_total(kept + [link], rest)
  if count_pieces(kept + rest) > count_pieces(kept + undecided) { return with_it }
  min(with_it, least_total(kept, rest))
}

fn verdicts(found: [Step]) -> List<Link> {
  found.filter_map(step => match step.event {
    :accept(link, _) | :reject(link) => some(link)
    else => none
  })
}

test "each method finds the least total, with a tree for each piece" (sketch: Sketch, start: Town) {
  var offered = links_from(sketch)
  offered.truncate(10)
  least = least_total([], offered)
  for method in Method.all {
    forest = answer_of(method.run(offered, start))
    expect forest.total() == least
    expect forest.accepted.size == 26 - count_pieces(offered)
  }
}

test "each method finds the least total that has the ticked links, unless they make a loop" (
  sketch: Sketch,
  seed: Int,
  start: Town,
) {
  var offered = with_ticks(links_from(sketch), seed)
  offered.truncate(10)
  ticked = offered.filter(link => link.is_ticked)
  least = least_total(ticked, offered.filter(link => not link.is_ticked))

  // This is nothing, unless ticked links make a loop by themselves.
  left_out = ticked.sum(link => link.price) - least_total([], ticked)
  for method in Method.all {
    answer = answer_of(method.run(offered, start))
    expect answer.total() == least - left_out
    expect answer.accepted.count(link => link.is_ticked) == 26 - count_pieces(ticked)
    expect answer.accepted.size == 26 - count_pieces(offered)
  }
}

test "of ticked links that make a loop, the last in rank is rejected" (
  method: Method,
  start: Town,
) {
  answer = answer_of(method.run(links_of("AB8* AC5* BC8* CD6 BD1"), start))
  expect names(cheapest_first(answer.accepted)) == "AC AB BD" and answer.total() == 14
}

test "a wide network gets a tree for each piece" (seed: Int, start: Town) {
  offered = wide_links(seed)
  pieces = count_pieces(offered)
  for method in Method.all {
    answer = answer_of(method.run(offered, start))
    expect count_pieces(answer.accepted) == pieces and answer.accepted.size == 26 - pieces
  }
}

test "each method gives every link exactly one verdict" (sketch: Sketch, seed: Int, start: Town) {
  for offered in networks_with_ticks(sketch, seed) {
    for method in Method.all {
      expect cheapest_first(verdicts(method.run(offered, start))) == cheapest_first(offered)
    }
  }
}

test "no method's steps depend on the order of the links" (sketch: Sketch, seed: Int, start: Town) {
  var generator = random.new(seed)
  for offered in networks_with_ticks(sketch, seed) {
    shuffled = generator.sample(offered, offered.size)
    for method in Method.all {
      expect story(method.run(shuffled, start)) == story(method.run(offered, start))
    }
  }
}

test "the largest network, with every price the same, gives a star round A" {
  offered = all_linked(26, links.max_price)
  found = each(Method.kruskal, Method.prim, Method.boruvka).run(offered, 25)
  forest = answer_of(found)
  expect verdicts(found).size == 325
  expect forest.total() == 25 * 9999 and forest.accepted.all(link => link.a == 0)
}
