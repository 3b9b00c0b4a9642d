// A network as homework gives it: towns, prices and ticks, but no spots, and nothing about what
// came first.
import ./invent { free_spot }
import ./links { Link, Town, are_between_different_pairs, every_town, max_towns }
import ./network { Network }

// Both lists are in alphabetical order, so two problems are equal if they mean the same.
pub type Problem { pub readonly towns: List<Town>, pub readonly links: List<Link> }
  claim every link in @links { @towns.has(link.a) and @towns.has(link.b) }
  claim @links.strictly_sorted((one, other) => one.pair() < other.pair())

// A link's ends are towns too, whether or not they're named.
pub fn Problem.new(named: [Town], offered: [Link]) -> Problem {
  proved require are_between_different_pairs(offered)
  claim every link: Link { result.links.has(link) == offered.has(link) }
  claim every town: Town {
    result.towns.has(town) == (named.has(town) or any link in offered { link.touches(town) })
  }

  Problem {
    towns: every_town.filter(town => named.has(town) or offered.any(link => link.touches(town))),
    links: offered.sorted_by(link => link.pair()),
  }
}

pub fn Problem.on(network: Network) -> Problem {
  claim result.is_on(network)

  Problem(network.towns(), network.links)
}

// The network, changed to have this problem on it. New towns go where there's room.
pub fn Problem.laid_over(self, network: Network) -> Network {
  claim @is_on(result)
  claim every town in @towns {
    if network.has(town) { result.keeps_town(town, network) }
  }

  claim if @is_on(network) { result == network }

  var changed = copy network
  for town in 0..max_towns {
    if not @towns.has(town) { changed.remove_town(town) }
  }

  for town in @towns {
    invariant every kept in @towns {
      if network.has(kept) { changed.keeps_town(kept, network) }
    }

    if changed.has(town) { continue }
    changed.place(town, free_spot(changed)) catch _ { panic("the map has room for every letter") }
  }

  changed.set_links(@links)
  changed
}

// The network has just these towns, and just these links, with these prices and ticks.
pub spec fn Problem.is_on(self, network: Network) -> Bool {
  (every town: Town { network.has(town) == @towns.has(town) })
    and every link: Link { network.links.has(link) == @links.has(link) }
}

pub proof fn order_is_forgotten(one: Network, other: Network) {
  require every town: Town { one.has(town) == other.has(town) }
  require every link: Link { one.links.has(link) == other.links.has(link) }
  claim Problem.on(one) == Problem.on(other)

  filter_same(
    every_town,
    town => one.towns().has(town) or one.links.any(link => link.touches(town)),
    town => other.towns().has(town) or other.links.any(link => link.touches(town)),
  )

  same_members_sorted(Problem.on(one).links, Problem.on(other).links, (x, y) => x.pair() < y.pair())
}
