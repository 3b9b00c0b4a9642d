import ./boruvka
import ./kruskal
import ./links { Link, Town, are_distinct }
import ./prim
import ./steps { Step, solves }

pub table Method | title: Str {
  kruskal        | "Kruskal"
  prim           | "Prim"
  boruvka        | "Borůvka"
}

// Only Prim's method uses `start`.
pub fn Method.run(self, offered: [Link], start: Town) -> List<Step> {
  proved require are_distinct(offered)
  claim solves(result, offered)
  claim terminates

  match self {
    :kruskal => kruskal.run(offered)
    :prim => prim.run(offered, start)
    :boruvka => boruvka.run(offered)
  }
}
