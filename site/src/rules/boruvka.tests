import ./helpers { links_of, story }

test "every group picks, and a link that two groups pick is accepted once" {
  expect story(run(links_of("AB4 AC5 BC1 CD7 CE9 DE2")))
    == "begin round1(BC BC DE DE AB) +BC/B +DE/D +AB/A -AC round2(CD CD) +CD/ABC -CE finish"
}

test "three towns with equal prices don't pick their way round the triangle" {
  expect story(run(links_of("BC3 AC3 AB3"))) == "begin round1(AB AB AC) +AB/A +AC/C -BC finish"
}

expect story(run([])) == "begin finish"
