import ../rules/helpers { link, links_of }
import ../rules/kruskal
import ../rules/steps { answer_of }

fn said(network: Str, chosen: Str) -> Text {
  answer = answer_of(kruskal.run(links_of(network)))
  caption = describe(link(chosen), margins.margin_of(link(chosen), answer))
  "{caption.headline}. {caption.detail}"
}

expect said("AB4 AC7 BC1", "AB4")
  == "A–B stays accepted up to 7. Its price can rise by 3, and no fall would matter. "
    + "At 8, A–C at 7 would take its place."

expect said("AB9 AC7 BC1", "AB9")
  == "A–B stays rejected down to 8. Its price can fall by 1, and no rise would matter. "
    + "At 7, it would win the tie and replace A–C at 7."

expect said("AB4 AC7 BC1", "BC1").ends_with("At 7, A–C at 7 would win the tie and take its place.")
expect said("AB3 AC3 BC3", "AB3").contains("can't rise at all")
expect said("AB3 AC3 BC3", "BC3").contains("can't fall at all")
expect said("AB4", "AB4").starts_with("A–B stays accepted at any price. No other link")
expect said("AB1 AC1 BC9999", "AB1").starts_with("A–B stays accepted at any price. Even at")
expect said("AB0 AC0 BC5", "BC5").starts_with("B–C stays rejected at any price.")
