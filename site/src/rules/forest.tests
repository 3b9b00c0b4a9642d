import ./helpers { link, links_of, town }

expect links.cheapest_first(links_of("BC4 AD4 CD1 AB9 AC4")) == links_of("CD1 AC4 AD4 BC4 AB9")

test "accepting a link merges the groups at its ends, and no others" {
  var forest = Forest(links_of("AB1 BC2 AC3 CD4"))
  forest.accept(link("AB1"), town("A"))
  expect not forest.would_loop(link("AC3"))

  forest.accept(link("BC2"), town("C"))
  expect forest.would_loop(link("AC3")) and not forest.is_finished()

  forest.accept(link("CD4"), town("A"))
  expect forest.is_finished() and forest.total() == 7
}
