import ./helpers { Sketch, links_of, networks_from, reached_from, story }
import ./links { every_town }

test "every group picks, and a link that two groups pick is accepted once" {
  expect story(run(links_of("AB4 AC5 BC1 CD7 CE9 DE2")))
    == "begin round1(BC BC DE DE AB) +BC/B +DE/D +AB/A -AC round2(CD CD) +CD/ABC -CE finish"
}

test "three towns with equal prices don't pick their way round the triangle" {
  expect story(run(links_of("BC3 AC3 AB3"))) == "begin round1(AB AB AC) +AB/A +AC/C -BC finish"
}

expect story(run([])) == "begin finish"

test "every group with a way out picks, and its pick is shown round it" (
  sketch: Sketch,
  seed: Int,
) {
  for offered in networks_from(sketch, seed) {
    var rounds = 0, wanted = Set<(List<Town>, Link)>()
    for step in run(offered) {
      if step.event is :pick(round, picks) {
        rounds += 1
        groups = every_town.map(town => reached_from(town, step.forest.accepted))
        wanted = Set.of(groups.filter_map(group => {
          ways_out = offered.filter(link => group.has(link.a) != group.has(link.b))
          some((group, try ways_out.min_by(link => (link.price, link.a, link.b))))
        }))

        expect round == rounds and picks.size == wanted.size
        expect Set.of(picks.map(pick => (groups[pick.town], pick.link))) == wanted
      } else if step.event is :accept(link, divide) {
        expect wanted.has((every_town.filter(town => divide.has(town)), link))
      }
    }
  }
}

test "a round accepts and then rejects, each from the cheapest up" (sketch: Sketch, seed: Int) {
  for offered in networks_from(sketch, seed) {
    var round = 0, order = List<(Int, Bool, Int, Int, Int)>()
    for step in run(offered) {
      if step.event is :pick(_, _) { round += 1 }
      if step.event is :accept(link, _) | :reject(link) {
        order.push((round, step.event is :reject(_), link.price, link.a, link.b))
      }
    }

    expect order == order.sorted()
  }
}
