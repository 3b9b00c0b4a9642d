// Makes up networks that are pleasant to look at.
import random
import ./links { Link, Town }
import ./network { Network, Spot }

const town_count = 16
const spots_to_try = 30

// The towns are spread out and all connected, and no links cross.
pub fn random_network(seed: Int) -> Network {
  var generator = random.new(seed)
  var network = Network()
  while network.towns().size < town_count {
    spots = List.filled_by(spots_to_try, _ => Spot {
      x: 110 + generator.below(780),
      y: 100 + generator.below(400),
    })

    _ = network.add_town(roomiest(spots, network)) catch _ { continue }
  }

  for b in network.towns() {
    for a in 0..b {
      if not are_neighbors(a, b, network) { continue }
      network.add_link(Link { a, b, price: 1 + generator.below(40) }) catch _ {
        panic("each pair comes up once")
      }
    }
  }

  network
}

// Where to build a town for someone who isn't using a pointer.
pub fn free_spot(network: Network) -> Spot {
  var grid = List<Spot>()
  for x in 100..=900 by 50 {
    for y in 100..=500 by 50 { grid.push(Spot { x, y }) }
  }

  roomiest(grid, network)
}

fn roomiest(spots: [Spot], network: Network) -> Spot {
  spots.max_by(spot => room_at(spot, network)) else panic("there are spots to choose from")
}

fn room_at(spot: Spot, network: Network) -> F64 {
  network.towns().map(town => network.spot(town).distance_to(spot)).min() else 0.0
}

// No other town is in the circle that has these two at the ends of its diameter.
fn are_neighbors(a: Town, b: Town, network: Network) -> Bool {
  (one, other) = (network.spot(a), network.spot(b))
  network.towns().all(town => {
    Spot { x, y } = network.spot(town)
    town == a or town == b or (one.x - x) * (other.x - x) + (one.y - y) * (other.y - y) > 0
  })
}
