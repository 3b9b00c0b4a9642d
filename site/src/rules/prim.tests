import ./helpers { links_of, names, story, town }

test "the tree grows from its start, by the cheapest link in the queue" {
  found = run(links_of("AB4 AC5 BC1 CD7 CE9 DE2"), town("A"))
  expect story(found) == "begin plant:A +AB/A +BC/AB -AC +CD/ABC +DE/ABCD -CE finish"
  expect found[1..6].map(step => names(step.waiting))
    == ["AB AC", "BC AC", "AC CD CE", "CD CE", "DE CE"]
}

test "each piece gets a tree, even if the start has no links" {
  expect story(run(links_of("AB1 DE2"), town("E"))) == "begin plant:E +DE/E plant:A +AB/A finish"
  expect story(run(links_of("AB1"), town("C"))) == "begin plant:C plant:A +AB/A finish"
}

expect story(run([], town("A"))) == "begin finish"
