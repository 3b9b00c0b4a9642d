import ../drawing/scene { Scene }
import ../rules/helpers { Sketch, links_of, networks_with_ticks }

fn said(method: Method, network: Str, position: Int) -> Text {
  caption = narrate(method.run(links_of(network), 0)[position], method, [0, 1, 2, 3])
  "{caption.headline}. {caption.detail}"
}

test "an acceptance names its divide and the next best link across it" {
  expect said(:prim, "AB4 AC5 BC1 CD7", 3)
    == "Accept B–C at 1. Some link has to go across the divide around A and B, "
      + "and this is the cheapest. The next best is A–C at 5."
  expect said(:kruskal, "AB4 AC5 BC1 CD7", 4).contains("the only link across the divide around D,")
}

test "a rejection names its loop" {
  expect said(:kruskal, "AB4 AC5 BC1 CD7", 3)
    == "Reject A–C at 5. A and C are already joined, so it would close the loop A–B–C–A. "
      + "Every other link there is cheaper."
}

test "a tie is never described as a lower price" {
  expect said(:kruskal, "AB3 AC3 BC3", 1).contains("It ties with A–C as the cheapest")
  expect said(:kruskal, "AB3 AC3 BC3", 3).ends_with("loses by coming last in the alphabet.")
}

test "pieces are counted, including a town that has no links" {
  expect said(:kruskal, "AB4 BC1 CD7", 4)
    .starts_with("The 4 towns are joined by 3 links, for a total of 12.")
  expect said(:kruskal, "AB4", 2).starts_with("3 trees with 1 link, for a total of 4.")
  expect said(:prim, "AB4 CD7", 3).starts_with("Start another tree at C.")
  expect said(:prim, "CD7", 1).ends_with("A has no links, so it's a tree all by itself.")
}

test "a round counts its groups and its links" {
  round = said(:boruvka, "AB4 AC5 BC1 CD7", 1)
  expect round.starts_with("Round 1: 4 groups") and round.ends_with("3 links to accept.")
}

const ticked_square = "AB4 BC5 CD6 AD7 AC8 BD9*"

test "a ticked link is accepted because it must be built, and isn't called cheaper" {
  expect said(:kruskal, ticked_square, 1)
    == "Accept B–D at 9. It must be built, whatever it costs, and its price counts in the total."
  expect said(:kruskal, ticked_square, 4)
    == "Reject C–D at 6. C and D are already joined, so it would close the loop C–B–D–C. "
      + "B–D must be built, and this is the dearest of the rest."
  expect said(:kruskal, ticked_square, 6).ends_with("A–B–C–A. Every other link there is cheaper.")
  expect said(:kruskal, "AB9* BC9* AC1", 3).ends_with(". Every other link there must be built.")
  expect said(:kruskal, "AB9* BC9* CD2 AD2", 4)
    .contains("A–B and B–C must be built, and this ties as the dearest of the rest")
  expect introduce(1, links_of(ticked_square)).detail
    == "Its link B–D at 9 must be built, so every method accepts that one."
}

test "the first and last captions allow for the links that must be built" {
  (headline, plan) =
    said(each(Method.kruskal, Method.prim, Method.boruvka), ticked_square, 0).cut('?')
  expect headline.ends_with("4 towns, with the links that must be built")
  expect plan is some(words) and words.contains("must be built")

  cheapest = "It's the cheapest with the links that must be built. Select"
  expect said(:kruskal, ticked_square, 7).contains("for a total of 18. {cheapest}")
  expect said(:kruskal, "AB4*", 2).contains("so each has a tree of its own. {cheapest}")
}

test "a round speaks of the cheapest links only if no pick is ticked" {
  network = "AB9* BC5 CD1"
  expect said(:boruvka, network, 1)
    .starts_with("Round 1: 4 groups each pick a link out. Each picks one that must be built")
  expect said(:boruvka, network, 4)
    .starts_with("Round 2: 2 groups each pick their cheapest link out. Two")
}

test "a ticked link that's rejected says why, and the total says that it's left out" {
  expect said(:kruskal, "AB4* BC5* AC8* CD1", 3).ends_with(
    "Every link there is ticked, but they can't all be accepted. This one is the dearest."
  )
  expect said(:kruskal, "AB4* BC4* AC4* CD1", 3).contains("This one ties as the dearest, and loses")
  expect said(:kruskal, "AB4* BC5* AC8* CD1", 5)
    .contains("total of 10. The ticked links make a loop, so the total leaves out A–C. ")
  expect said(:kruskal, "AB1* AC1* AD1* AE1* BC2* BD2* CD2* DE2*", 9)
    .contains("leaves out 4 of them. ")
}

test "each verdict's caption agrees with the links that the map picks out" (
  sketch: Sketch,
  seed: Int,
  method: Method,
  start: Town,
) {
  for offered in networks_with_ticks(sketch, seed) {
    found = method.run(offered, start)
    for position, step in found {
      Caption { headline, detail, .. } = narrate(step, method, links.every_town)
      shown = Scene.at(found, position)
      evidence = shown.evidence()
      peers = evidence.filter(it => it.is_ticked == shown.subject?.is_ticked)
      is_tied = peers.count(it => it.price == shown.subject?.price) > 1
      if step.event is :accept(link, _) {
        expect headline == "Accept {priced(link)}" and shown.verdict(link) == :accepted
        expect detail.contains("must be built") == link.is_ticked
        if link.is_ticked {
          expect shown.reason is none and evidence == [link] and not detail.contains("cheap")
          continue
        }

        expect evidence.all(other => other.price >= link.price)
        expect evidence.first() == link and detail.contains("ties") == is_tied
        expect detail.contains(evidence.get(1)?.name() else "the only link")
      } else if step.event is :reject(link) {
        expect headline == "Reject {priced(link)}" and shown.verdict(link) == :rejected
        expect evidence.last() == link and detail.contains("ties") == is_tied
        expect evidence.size >= 3 and peers.all(other => other.price <= link.price)
        expect detail.contains("must be built") == (peers != evidence)
        expect detail.contains("is cheaper")
          == (peers == evidence and not is_tied and not link.is_ticked)
        for other in evidence {
          expect detail.contains(other.name())
            or detail.contains("{letter(other.b)}–{letter(other.a)}")
        }
      }
    }
  }
}
