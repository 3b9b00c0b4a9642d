// The links that a method has accepted so far. All three methods grow one of these, and the only
// way to grow it is by the cheapest link out of a group. They differ in which group they ask next.
import ./divides { Divide, is_cheapest_across, none_crosses }
import ./links { Link, Town, every_town, max_towns }

pub type Forest {
  pub readonly offered: List<Link>,
  pub readonly accepted: List<Link>,
  // The divide that justified each accepted link.
  pub readonly reasons: List<Divide>,
  // Towns are in the same group if they have the same leader.
  pub readonly leaders: [Town; max_towns],
}
  claim @reasons.size == @accepted.size
  claim every leader in @leaders { @leaders[leader] == leader }
  // Each accepted link is the cheapest across its divide, and was the first to cross it.
  claim every i, link in @accepted { is_cheapest_across(link, @reasons[i], @offered) }
  claim every later, divide in @reasons {
    every earlier in 0..later { not divide.is_crossed_by(@accepted[earlier]) }
  }
  // Two towns are in the same group exactly when accepted links join them.
  claim every link in @accepted { @leaders[link.a] == @leaders[link.b] }
  claim every divide: Divide {
    if none_crosses(@accepted, divide) { splits_no_group(divide, @leaders) }
  }

pub spec fn splits_no_group(divide: Divide, leaders: [Town; max_towns]) -> Bool {
  every town in 0..max_towns { divide.inside[town] == divide.inside[leaders[town]] }
}

// Each town begins in a group of its own.
pub fn Forest.new(offered: [Link]) -> Forest {
  claim result.offered == offered and result.accepted.is_empty()

  var leaders = [Town(0); max_towns]
  for town in 0..max_towns { leaders[town] = town }
  Forest { offered, accepted: [], reasons: [], leaders }
}

pub fn Forest.are_joined(self, one: Town, other: Town) -> Bool { @leaders[one] == @leaders[other] }

pub fn Forest.would_loop(self, link: Link) -> Bool { @are_joined(link.a, link.b) }

pub spec fn Forest.rejects(self, link: Link) -> Bool {
  @offered.has(link) and @would_loop(link) and not @accepted.has(link)
}

pub fn Forest.leaves_group(self, link: Link, town: Town) -> Bool {
  @are_joined(link.a, town) != @are_joined(link.b, town)
}

pub spec fn Forest.has_way_out(self, town: Town) -> Bool {
  any link in @offered { @leaves_group(link, town) }
}

// No link is left that could join two groups.
pub fn Forest.is_finished(self) -> Bool { @offered.all(link => @would_loop(link)) }

// Each accepted link lowers this, which is why every method comes to an end.
pub spec fn Forest.open_links(self) -> Int { @offered.count(link => not @would_loop(link)) }

pub fn Forest.total(self) -> Int { @accepted.sum(link => link.price) }

pub fn Forest.group_of(self, town: Town) -> List<Town> {
  every_town.filter(other => @are_joined(other, town))
}

// One town from each group.
pub fn Forest.leaders_among(self, towns: [Town]) -> List<Town> {
  towns.filter(town => @leaders[town] == town)
}

// The divide between a town's group and all the other towns.
pub fn Forest.divide_around(self, town: Town) -> Divide {
  claim every other in 0..max_towns { result.inside[other] == (@leaders[other] == @leaders[town]) }

  var inside = [false; max_towns]
  for other in 0..max_towns { inside[other] = @are_joined(other, town) }
  Divide { inside }
}

pub spec fn Forest.is_cheapest_out(self, link: Link, town: Town) -> Bool {
  @offered.has(link) and @leaves_group(link, town) and every other in @offered {
    if @leaves_group(other, town) { link.rank() <= other.rank() }
  }
}

// Accepts the cheapest link out of a town's group, and merges the groups at its ends.
pub fn Forest.accept(edit self, link: Link, town: Town) {
  proved require @is_cheapest_out(link, town)
  claim @offered == old @offered and @accepted == old @accepted + [link]
  claim @leaders == merged(old @leaders, link)
  claim @open_links() < old @open_links()

  divide = @divide_around(town)
  @reasons.push(divide)
  @accepted.push(link)
  @leaders = merged(@leaders, link)
}

fn merged(leaders: [Town; max_towns], link: Link) -> [Town; max_towns] {
  claim every town in 0..max_towns {
    result[town] == if leaders[town] == leaders[link.b] { leaders[link.a] } else { leaders[town] }
  }

  var after = leaders
  for town in 0..max_towns {
    if leaders[town] == leaders[link.b] { after[town] = leaders[link.a] }
  }

  after
}
