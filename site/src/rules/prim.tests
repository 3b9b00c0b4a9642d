import ./helpers {
  Sketch, links_of, names, networks_with_ticks, place_of, reached_from, story, town,
}

test "the tree grows from its start, by the cheapest link in the queue" {
  found = run(links_of("AB4 AC5 BC1 CD7 CE9 DE2"), town("A"))
  expect story(found) == "begin plant:A +AB/A +BC/AB -AC +CD/ABC +DE/ABCD -CE finish"
  expect found[1..6].map(step => names(step.waiting))
    == ["AB AC", "BC AC", "AC CD CE", "CD CE", "DE CE"]
}

test "each piece gets a tree, even if the start has no links" {
  expect story(run(links_of("AB1 DE2"), town("E"))) == "begin plant:E +DE/E plant:A +AB/A finish"
  expect story(run(links_of("AB1"), town("C"))) == "begin plant:C plant:A +AB/A finish"
}

expect story(run(links_of("XY1 DE2 CE3"), none))
  == "begin plant:C +CE/C +DE/CE plant:X +XY/X finish"

test "later trees start in alphabetical order, however the links were drawn" {
  expect story(run(links_of("XY1 ST2 PS3 AB4"), town("B")))
    == "begin plant:B +AB/B plant:P +PS/P +ST/PS plant:X +XY/X finish"
}

test "a ticked link goes to the front of the queue, once the tree reaches it" {
  found = run(links_of("AB4 BC5 CD6 AD7 AC8 BD9*"), town("A"))
  expect story(found) == "begin plant:A +AB/A +BD/AB +BC/ABD -CD -AD -AC finish"
  expect names(found[2].waiting) == "BD BC AD AC"
}

expect story(run([], town("A"))) == "begin finish"

test "the queue has the tree's unjudged links in order, and its first goes next" (
  sketch: Sketch,
  seed: Int,
  start: Town?,
) {
  for offered in networks_with_ticks(sketch, seed) {
    var unjudged = offered.sorted_by(place_of)
    var tree = List<Town>(), queue = List<Link>()
    for step in run(offered, start) {
      if step.event is :plant(root) {
        is_chosen = tree.is_empty() and start is not none
        expect queue.is_empty() and (root == start) == is_chosen
        if not is_chosen { expect unjudged.map(link => link.a).min() == root }
        tree = [root]
      }

      if step.event is :accept(_, divide) {
        expect links.every_town.filter(it => divide.has(it)) == tree
        tree = reached_from(tree[0], step.forest.accepted)
      }

      if step.event is :accept(judged, _) | :reject(judged) {
        expect queue.first() == judged
        unjudged.retain(link => link != judged)
      }

      queue = unjudged.filter(link => tree.has(link.a) or tree.has(link.b))
      expect step.waiting == queue
    }
  }
}
