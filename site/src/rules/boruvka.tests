import ./helpers { Sketch, links_of, networks_with_ticks, place_of, reached_from, story }
import ./links { every_town }

test "every group picks, and a link that two groups pick is accepted once" {
  expect story(run(links_of("AB4 AC5 BC1 CD7 CE9 DE2")))
    == "begin round1(BC BC DE DE AB) +BC/B +DE/D +AB/A -AC round2(CD CD) +CD/ABC -CE finish"
}

test "three towns with equal prices don't pick their way round the triangle" {
  expect story(run(links_of("BC3 AC3 AB3"))) == "begin round1(AB AB AC) +AB/A +AC/C -BC finish"
}

test "a group picks a ticked link before a cheaper one" {
  expect story(run(links_of("AB4 BC5 CD6 AD7 AC8 BD9*")))
    == "begin round1(BD BD AB BC) +BD/B +AB/A +BC/C -CD -AD -AC finish"
}

expect story(run([])) == "begin finish"

test "every group with a way out picks, and its pick is shown round it" (
  sketch: Sketch,
  seed: Int,
) {
  for offered in networks_with_ticks(sketch, seed) {
    var rounds = 0, wanted = Set<(List<Town>, Link)>()
    for step in run(offered) {
      if step.event is :pick(round, picks) {
        rounds += 1
        groups = every_town.map(town => reached_from(town, step.forest.accepted))
        wanted = Set.of(groups.filter_map(group => {
          ways_out = offered.filter(link => group.has(link.a) != group.has(link.b))
          some((group, try ways_out.min_by(place_of)))
        }))

        expect round == rounds and picks.size == wanted.size
        expect Set.of(picks.map(pick => (groups[pick.town], pick.link))) == wanted
      } else if step.event is :accept(link, divide) {
        expect wanted.has((every_town.filter(town => divide.has(town)), link))
      }
    }
  }
}

test "a round accepts and then rejects, each from the cheapest up" (sketch: Sketch, seed: Int) {
  for offered in networks_with_ticks(sketch, seed) {
    var round = 0, order = List<(Int, Bool, (Bool, Int, Int, Int))>()
    for step in run(offered) {
      if step.event is :pick(_, _) { round += 1 }
      if step.event is :accept(link, _) | :reject(link) {
        order.push((round, step.event is :reject(_), place_of(link)))
      }
    }

    expect order == order.sorted()
  }
}
