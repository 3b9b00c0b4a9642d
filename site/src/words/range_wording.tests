import ../rules/helpers { link, links_of }
import ../rules/kruskal
import ../rules/steps { answer_of }

fn range_in(network: Str, chosen: Str) -> Range {
  ranges.range_of(link(chosen), answer_of(kruskal.run(links_of(network))))
}

fn said(network: Str, chosen: Str) -> Text {
  caption = describe(link(chosen), range_in(network, chosen))
  "{caption.headline}. {caption.detail}"
}

expect said("AB4 AC7 BC1", "AB4")
  == "A–B stays accepted up to 7. Its price can rise by 3, and no fall would matter. "
    + "At 8, A–C at 7 would take its place."

expect said("AB9 AC7 BC1", "AB9")
  == "A–B stays rejected down to 8. Its price can fall by 1, and no rise would matter. "
    + "At 7, it would win the tie and replace A–C at 7."

expect said("AB4 AC7 BC1", "BC1").ends_with("At 7, A–C at 7 would win the tie and take its place.")
expect said("AB3 AC3 BC3", "AB3").contains("can't rise at all")
expect said("AB3 AC3 BC3", "BC3").contains("can't fall at all")
expect said("AB4", "AB4").starts_with("A–B stays accepted at any price. No other link")
expect said("AB1 AC1 BC9999", "AB1").starts_with("A–B stays accepted at any price. Even at")
expect said("AB0 AC0 BC5", "BC5").starts_with("B–C stays rejected at any price.")

expect said(each("AB9*", "AB9* AC7 BC1", "AB9* AC7* BC1"), "AB9*")
  == "A–B stays accepted at any price. It must be built, so nothing could take its place."

expect said("AB9* AC7 BC2", "AC7").ends_with("At 2, it would win the tie and replace B–C at 2.")

expect said("AB9* AC7* BC1", "BC1")
  == "B–C stays rejected at any price. "
    + "Every other link on its loop must be built, so there's none that it could replace."

test "a ticked link whose price matters says that it's on a loop of ticked links" {
  why = "It's on a loop of ticked links, which can't all be accepted."
  expect said("AB4* AC7* BC1*", "AB4*").starts_with("A–B stays accepted up to 7. {why} Its price")
  expect said("AB4* AC7* BC1*", "AC7*").starts_with("A–C stays rejected down to 4. {why} Its price")
  expect said("AB1* AC1* BC9999*", "AB1*").starts_with("A–B stays accepted at any price. {why}")
  expect said("AB0* AC0* BC5*", "BC5*").starts_with("B–C stays rejected at any price. {why}")
}

fn labels(network: Str, chosen: Str) -> Text {
  limit = range_in(network, chosen).limit(link(chosen))
  "{in_brief(limit)} | {zones(limit).0} | {zones(limit).1}"
}

test "the table and the slider give a limit, even next to an end of the prices" {
  expect labels("AB0 AC0 BC0", "AB0") == "up to 0 | accepted to 0 | rejected from 1"
  expect labels("AB0 AC0 BC0", "BC0") == "any |  | rejected from 0"
  expect labels("AB5 AC0 BC0", "AB5") == "down to 1 | accepted to 0 | rejected from 1"
  expect labels("AB9999 AC1 BC1", "BC1") == "up to 9998 | accepted to 9998 | rejected from 9999"
  expect labels("AB1 AC1 BC9999", "AB1") == "any | always accepted | "
  expect labels("AB9* AC7 BC1", "AB9*") == "any | always accepted | "
}
