import ../drawing/map_helpers { map_of, packed, scattered }
import ./helpers { links_of, wide_links }
import ./network { Spot }
import ./notation

test "a problem that's laid over any map gives one that can be saved" (seed: Int, other_seed: Int) {
  problem = Problem([25], wide_links(other_seed))
  for before in [Network(), scattered(seed), packed(seed)] {
    after = problem.laid_over(before)
    expect Problem.on(after) == problem and notation.parse(notation.write(after)) == after
    expect Problem.on(before).laid_over(before) == before
  }
}

test "links that stay keep their order, even at a new price" {
  before = map_of("v1_A300x100_B700x100_C700x500_D300x500_CD6_BD9_AB4")
  expect Problem([], links_of("AB8 AC1 CD6")).laid_over(before).links == links_of("CD6 AB8 AC1")
}

test "a changed map has just the problem's ticks" {
  before = map_of("v1_A300x100_B700x100_C700x500_BC5m_AB4_AC8m")
  expect Problem([], links_of("AB4* AC8* BC5")).laid_over(before).links == links_of("BC5 AB4* AC8*")
}

test "there's room for the last letter when the rest stand between the places to build" {
  var before = Network()
  for n in 0..24 {
    before.place(n, Spot { x: 125 + n % 8 * 100, y: 150 + n / 8 * 150 })
  }

  before.place(24, Spot { x: 900, y: 300 })
  expect Problem(every_town, []).laid_over(before).towns() == every_town
}
