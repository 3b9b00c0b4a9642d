import ./helpers { Sketch, links_from, links_of, wide_links, with_ticks }

test "a network reads back as it was written" (spots: List<Spot>, sketch: Sketch, removed: Town) {
  var network = Network()
  for n in 0..6 { _ = network.add_town(Spot { x: 100 + n * 70, y: 300 }) }
  for spot in spots {
    _ = network.add_town(spot) catch _ { continue }
  }

  for link in links_from(sketch) { network.add_link(link) }
  network.remove_town(removed)
  expect parse(write(network)) == network
}

test "links between any towns, at any price, read back with their ticks" (
  seed: Int,
  has_ticks: Bool,
) {
  var network = Network()
  for n in 0..26 {
    _ = network.add_town(Spot { x: 100 + n % 13 * 60, y: 100 + n / 13 * 60 })
  }

  offered = wide_links(seed)
  for link in if has_ticks { with_ticks(offered, seed) } else { offered } { network.add_link(link) }
  expect parse(write(network)) == network
}

test "a tick is one letter more, so a map without any is written as it always was" {
  text = "v1_A100x100_B400x100_C400x400_AB3m_BC0"
  network = parse(text) else panic("unread")
  expect network.links == links_of("AB3* BC0") and write(network) == text
}

test "a damaged text is refused" {
  towns = "v1_A100x100_B400x100"
  damage = each(
    "",
    "A",
    "AC3",
    "BA3",
    "AA3",
    "AB",
    "AB-1",
    "AB10000",
    "AB1_AB2",
    "AB1_AB1m",
    "ABm",
    "ABm1",
    "AB1mm",
    "C700x300m",
    "C0x0",
    "C101x100",
    "A700x300",
    "Aé",
    "é1x1",
  )
  expect parse("{towns}_AB3") is not none
  expect parse("{towns}_{damage}") is none
}

expect parse("") is none and parse("v2") is none and parse("v1") == Network()

test "no text makes the parser panic" (text: Text) { _ = parse("v1_{text}") }
