import ./kruskal
import ./steps { answer_of }

test "a random network is in one piece" (seed: Int) {
  expect answer_of(kruskal.run(random_network(seed).links)).accepted.size == 15
}

test "there's a free spot for every letter" (seed: Int) {
  var network = random_network(seed)
  for _ in 16..26 { _ = network.add_town(free_spot(network)) }
  expect network.towns().size == 26
}
