import ./helpers { Sketch, links_of, names, networks_with_ticks, place_of, story }

test "the links are judged from the cheapest to the dearest" {
  found = run(links_of("AB4 AC5 BC1 CD7 DE2 CE9"))
  expect story(found) == "begin +BC/B +DE/D +AB/A -AC +CD/DE -CE finish"
  expect names(found[2].waiting) == "AB AC CD CE"
}

test "ticked links go first, by price and then name, even at the top price" {
  expect names(run(links_of("AB0 YZ9999* CD7* BC7* DE3*"))[0].waiting) == "DE BC CD YZ AB"
}

expect story(run(links_of("BC3 AC3 AB3"))) == "begin +AB/A +AC/C -BC finish"
expect story(run([])) == "begin finish"

test "each step judges the link at the top of the sorted list" (sketch: Sketch, seed: Int) {
  for offered in networks_with_ticks(sketch, seed) {
    sorted = offered.sorted_by(place_of)
    found = run(offered)
    expect found.size == sorted.size + 2
    for at, link in sorted {
      expect found[at].waiting == sorted[at..]
      expect found[at + 1].event is :accept(judged, _) | :reject(judged) and judged == link
    }
  }
}
