import ./helpers { links_of, names, story }

test "the links are judged from the cheapest to the dearest" {
  found = run(links_of("AB4 AC5 BC1 CD7 DE2 CE9"))
  expect story(found) == "begin +BC/B +DE/D +AB/A -AC +CD/DE -CE finish"
  expect names(found[2].waiting) == "AB AC CD CE"
}

expect story(run(links_of("BC3 AC3 AB3"))) == "begin +AB/A +AC/C -BC finish"
expect story(run([])) == "begin finish"
