import ../drawing/scene { Scene }
import ../rules/helpers { Sketch, links_of, networks_from }

fn said(method: Method, network: Str, position: Int) -> Text {
  caption = narrate(method.run(links_of(network), 0)[position], method, [0, 1, 2, 3])
  "{caption.headline}. {caption.detail}"
}

test "an acceptance names its divide and the next best link across it" {
  expect said(:prim, "AB4 AC5 BC1 CD7", 3)
    == "Accept B–C at 1. Some link has to go across the divide around A and B, "
      + "and this is the cheapest. The next best is A–C at 5."
  expect said(:kruskal, "AB4 AC5 BC1 CD7", 4).contains("the only link across the divide around D,")
}

test "a rejection names its loop" {
  expect said(:kruskal, "AB4 AC5 BC1 CD7", 3)
    == "Reject A–C at 5. A and C are already joined, so it would close the loop A–B–C–A. "
      + "Every other link there is cheaper."
}

test "a tie is never described as a lower price" {
  expect said(:kruskal, "AB3 AC3 BC3", 1).contains("It ties with A–C as the cheapest")
  expect said(:kruskal, "AB3 AC3 BC3", 3).ends_with("loses by coming last in the alphabet.")
}

test "pieces are counted, including a town that has no links" {
  expect said(:kruskal, "AB4 BC1 CD7", 4)
    .starts_with("The 4 towns are joined by 3 links, for a total of 12.")
  expect said(:kruskal, "AB4", 2).starts_with("3 trees with 1 link, for a total of 4.")
  expect said(:prim, "AB4 CD7", 3).starts_with("Start another tree at C.")
  expect said(:prim, "CD7", 1).ends_with("A has no links, so it's a tree all by itself.")
}

test "a round counts its groups and its links" {
  round = said(:boruvka, "AB4 AC5 BC1 CD7", 1)
  expect round.starts_with("Round 1: 4 groups") and round.ends_with("3 links to accept.")
}

test "each verdict's caption agrees with the links that the map picks out" (
  sketch: Sketch,
  seed: Int,
  method: Method,
  start: Town,
) {
  for offered in networks_from(sketch, seed) {
    found = method.run(offered, start)
    for position, step in found {
      Caption { headline, detail, .. } = narrate(step, method, links.every_town)
      shown = Scene.at(found, position)
      evidence = shown.evidence()
      is_tied = evidence.count(it => it.price == shown.subject?.price) > 1
      if step.event is :accept(link, _) {
        expect headline == "Accept {priced(link)}" and shown.verdict(link) == :accepted
        expect evidence.first() == link and detail.contains("ties") == is_tied
        expect detail.contains(evidence.get(1)?.name() else "the only link")
      } else if step.event is :reject(link) {
        expect headline == "Reject {priced(link)}" and shown.verdict(link) == :rejected
        expect evidence.last() == link and detail.contains("ties") == is_tied
        expect evidence.size >= 3
        for other in evidence {
          expect detail.contains(other.name())
            or detail.contains("{letter(other.b)}–{letter(other.a)}")
        }
      }
    }
  }
}
