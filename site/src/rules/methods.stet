import ./boruvka
import ./kruskal
import ./links { Link, Town, are_distinct }
import ./network { Network }
import ./prim
import ./steps { Step, answer_of, judges_each_once, solves }
import ./theorems

pub table Method | title: Str {
  kruskal        | "Kruskal"
  prim           | "Prim"
  boruvka        | "Borůvka"
}

// Only Prim's method uses `start`, which is none unless one was chosen.
pub fn Method.run(self, offered: [Link], start: Town?) -> List<Step> {
  proved require are_distinct(offered)
  claim solves(result, offered)
  claim judges_each_once(result)
  claim terminates

  match self {
    :kruskal => kruskal.run(offered)
    :prim => prim.run(offered, start)
    :boruvka => boruvka.run(offered)
  }
}

// The steps of each method, in the order of `Method.all`.
pub fn run_all(network: Network, start: Town?) -> [List<Step>; 3] {
  claim every steps in result { solves(steps, network.links) and judges_each_once(steps) }
  claim every steps in result { answer_of(steps).total() == answer_of(result[0]).total() }
  claim every steps in result {
    every link in network.links {
      answer_of(steps).accepted.has(link) == answer_of(result[0]).accepted.has(link)
    }
  }

  runs = [
    Method.kruskal.run(network.links, start),
    Method.prim.run(network.links, start),
    Method.boruvka.run(network.links, start),
  ]
  proof theorems.all_agree(answer_of(runs[0]), answer_of(runs[1]))
  proof theorems.all_agree(answer_of(runs[0]), answer_of(runs[2]))
  runs
}
