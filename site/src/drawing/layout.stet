// Finds spots for a problem's towns, by simulated annealing. It has a fixed seed, and uses only
// arithmetic that every browser rounds alike, so a problem gets the same spots everywhere.
import random { Rng }
import ../rules/links { Link, Town, max_towns }
import ../rules/network { Network, Spot, spacing }
import ../rules/problem { Problem }
import ./plots { Plot, Span, plots_for }
import ./points { Point, lines_cross }

// A town wants room for a price between it and the next, and to be well off other towns' links.
const room_from_towns = 130.0
const room_from_links = 70.0

// What each fault adds to the clutter, at its worst, where a crossing adds 1.
const too_close_to_build = 100.0
const crowded_town = 30.0
const crowded_link = 5.0

// Each pair of towns also has a spring between them, which unfolds the piece to fill its plot.
const stiffness = 0.5

const first_heat = 4.0
const most_moves_per_stage = 8
const most_attempts = 6

// A stage compares about this many pairs of links, so a dense piece gets fewer moves.
const effort = 200_000

// Nothing can untangle this many links, so the search only spreads the towns, and cools quickly.
const hopeless_links = 120

// The fewest links that lead from each town to each other.
type Hops = [[F64; max_towns]; max_towns]

// A spring is at rest when it's `stride` long for each hop.
type Draft { plot: Plot, links: List<Link>, hops: Hops, stride: F64, at: [Point; max_towns] }

pub fn lay_out(problem: Problem) -> Network {
  claim problem.is_on(result)

  var network = Network()
  for plot in plots_for(problem) {
    best = search(plot, problem.links.filter(link => plot.towns.has(link.a)))
    for town in plot.towns {
      // A town that's too close to another is left for `laid_over` to find room for.
      network.place(town, Spot.near(best.at[town].x, best.at[town].y)) catch _ { continue }
    }
  }

  problem.laid_over(network)
}

fn search(plot: Plot, offered: [Link]) -> Draft {
  size = offered.size + plot.towns.size
  affordable = effort / (size * size)
  moves = affordable.clamp(1, most_moves_per_stage)
  attempts = (affordable / most_moves_per_stage).clamp(1, most_attempts)
  blank = Draft(plot, offered)
  drafts = List.filled_by(attempts, seed => anneal(blank, moves, seed))
  drafts.min_by(draft => draft.clutter()) else panic("there's at least one attempt")
}

fn Draft.new(plot: Plot, offered: [Link]) -> Draft {
  hops = hops_among(plot.towns, offered)
  all_hops = plot.towns.sum(one => plot.towns.sum(other => hops[one][other]))
  mean_hops = if offered.is_empty() {
    1.0
  } else {
    all_hops / F64(plot.towns.size * plot.towns.size)
  }

  // This is about how far apart two towns are, on average, if they're spread over the plot.
  mean_distance = (plot.across.length() + plot.down.length()) / 3.0
  stride = mean_distance / mean_hops
  Draft { plot, links: offered, hops, stride, at: [Point { x: 0.0, y: 0.0 }; max_towns] }
}

// This is Floyd and Warshall's method.
fn hops_among(towns: [Town], offered: [Link]) -> Hops {
  var hops = [[F64(max_towns); max_towns]; max_towns]
  for town in towns { hops[town][town] = 0.0 }
  for link in offered {
    hops[link.a][link.b] = 1.0
    hops[link.b][link.a] = 1.0
  }

  for via in towns {
    for from in towns {
      for to in towns {
        hops[from][to] = min(hops[from][to], hops[from][via] + hops[via][to])
      }
    }
  }

  hops
}

// While it's hot, a town may jump far, and to a worse place. That's how a tangle comes undone.
fn anneal(blank: Draft, moves: Int, seed: Int) -> Draft {
  var generator = random.new(seed)
  var draft = copy blank
  plot = blank.plot
  for town in plot.towns {
    draft.at[town] = Point {
      x: plot.across.at(generator.float()),
      y: plot.down.at(generator.float()),
    }
  }

  (stages, cooling) = if draft.links.size < hopeless_links { (50, 0.9) } else { (15, 0.7) }
  var heat = first_heat
  for _ in 0..stages {
    reach = (heat / first_heat).sqrt()
    for town in plot.towns {
      var strain = draft.strain_on(town, draft.at[town])
      for _ in 0..moves {
        Point { x, y } = draft.at[town]
        tried = Point {
          x: jump(x, reach, plot.across, edit generator),
          y: jump(y, reach, plot.down, edit generator),
        }

        strain_there = draft.strain_on(town, tried)
        if strain_there < strain + heat * generator.float() {
          draft.at[town] = tried
          strain = strain_there
        }
      }
    }

    heat *= cooling
  }

  draft
}

fn jump(from: F64, reach: F64, span: Span, edit generator: Rng) -> F64 {
  distance = reach * span.length()
  near = Span { from: max(from - distance, span.from), to: min(from + distance, span.to) }
  near.at(generator.float())
}

// The springs only guide the search, so they have no say in which attempt is best.
fn Draft.clutter(self) -> F64 { @plot.towns.sum(town => @clutter_round(town, @at[town])) }

// How bad it would be for a town to stand here.
fn Draft.strain_on(self, town: Town, here: Point) -> F64 {
  var strain = @clutter_round(town, here)
  for other in @plot.towns {
    if other == town { continue }
    stretch = distance_between(here, @at[other]) / @stride - @hops[town][other]
    strain += stiffness * stretch * stretch / @hops[town][other]
  }

  strain
}

fn Draft.clutter_round(self, town: Town, here: Point) -> F64 {
  var clutter = 0.0
  for other in @plot.towns {
    if other == town { continue }
    apart = distance_between(here, @at[other])
    if apart < F64(spacing + 2) { clutter += too_close_to_build }
    clutter += crowded_town * crowding(apart, room_from_towns)
  }

  for link in @links {
    if link.touches(town) {
      end = if link.a == town { link.b } else { link.a }
      clutter += @clutter_along(link, here, @at[end])
    } else {
      clutter += clutter_beside(here, @at[link.a], @at[link.b])
    }
  }

  clutter
}

// The clutter from whatever a link would meet, if it took this line.
fn Draft.clutter_along(self, link: Link, from: Point, to: Point) -> F64 {
  var clutter = 0.0
  for town in @plot.towns {
    if not link.touches(town) { clutter += clutter_beside(@at[town], from, to) }
  }

  for other in @links {
    if link.touches(other.a) or link.touches(other.b) { continue }
    if lines_cross(from, to, @at[other.a], @at[other.b]) { clutter += 1.0 }
  }

  clutter
}

fn clutter_beside(town: Point, from: Point, to: Point) -> F64 {
  crowded_link * crowding(distance_between(town, town.nearest_between(from, to)), room_from_links)
}

// This is 1 when there's no room at all, and falls to 0 when there's as much as is wanted.
fn crowding(room: F64, wanted: F64) -> F64 {
  lack = max(1.0 - room / wanted, 0.0)
  lack * lack
}

// `Point.distance_to` uses `hypot`, which browsers may round differently.
fn distance_between(one: Point, other: Point) -> F64 {
  (dx, dy) = (one.x - other.x, one.y - other.y)
  (dx * dx + dy * dy).sqrt()
}
