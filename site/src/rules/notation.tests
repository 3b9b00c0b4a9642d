import ./helpers { Sketch, links_from, wide_links }

test "a network reads back as it was written" (spots: List<Spot>, sketch: Sketch, removed: Town) {
  var network = Network()
  for n in 0..6 { _ = network.add_town(Spot { x: 100 + n * 70, y: 300 }) }
  for spot in spots {
    _ = network.add_town(spot) catch _ { continue }
  }

  for link in links_from(sketch) { network.add_link(link) }
  network.remove_town(removed)
  expect parse(write(network)) == network
}

test "links between any towns, at any price, read back" (seed: Int) {
  var network = Network()
  for n in 0..26 {
    _ = network.add_town(Spot { x: 100 + n % 13 * 60, y: 100 + n / 13 * 60 })
  }

  for link in wide_links(seed) { network.add_link(link) }
  expect parse(write(network)) == network
}

test "a damaged text is refused" {
  towns = "v1_A100x100_B400x100"
  damage = each(
    "",
    "A",
    "AC3",
    "BA3",
    "AA3",
    "AB",
    "AB-1",
    "AB10000",
    "AB1_AB2",
    "C0x0",
    "C101x100",
    "A700x300",
    "Aé",
    "é1x1",
  )
  expect parse("{towns}_AB3") is not none
  expect parse("{towns}_{damage}") is none
}

expect parse("") is none and parse("v2") is none and parse("v1") == Network()

test "no text makes the parser panic" (text: Text) { _ = parse("v1_{text}") }
