import ./helpers { link, links_of, town }

fn triangle() -> Network {
  var network = Network()
  for (x, y) in [(100, 100), (400, 100), (100, 500)] { _ = network.add_town(Spot { x, y }) }
  for (one, other) in [(1, 0), (0, 2), (2, 1)] { network.connect(one, other) }
  network
}

expect triangle().links == links_of("AB30 AC40 BC50")
expect Spot.near(-5.0, 9000.0) == Spot { x: 40, y: 560 }

test "a removed town takes its links with it, and frees its letter" {
  var network = triangle()
  network.remove_town(town("B"))
  expect network.links == links_of("AC40")
  expect network.add_town(Spot { x: 700, y: 300 }) == town("B")
}

test "changing one link leaves the others alone" {
  var network = triangle()
  network.set_price(link("AC40"), 7)
  network.remove_link(link("AB30"))
  expect network.links == links_of("AC7 BC50")
}

test "towns can't overlap, and two towns have at most one link" {
  var network = triangle()
  expect network.add_town(Spot { x: 159, y: 100 }) fails Refusal.too_close
  expect network.place(town("B"), Spot { x: 100, y: 100 }) fails Refusal.too_close
  expect network.connect(town("A"), town("B")) fails Refusal.already_linked
  expect network.connect(town("A"), town("A")) fails Refusal.no_such_town
  expect network == triangle()
}

test "there are only as many towns as letters" {
  var network = Network()
  for n in 0..26 {
    _ = network.add_town(Spot { x: 100 + n % 13 * 60, y: 100 + n / 13 * 60 })
  }

  expect network.add_town(Spot { x: 500, y: 500 }) fails Refusal.no_letters_left
}
