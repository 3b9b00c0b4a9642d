import ../rules/helpers { links_of }
import ../rules/kruskal

fn hues_at(position: Int) -> List<Int?> {
  scene = Scene.at(kruskal.run(links_of("AB2 BC3 CD1")), position)
  List.filled_by(5, town => scene.hue_of(town))
}

test "towns share a color when they share a group, and the older color survives a merger" {
  expect hues_at(2) == [hues[1], hues[1], hues[0], hues[0], none]
  expect hues_at(3) == [hues[0], hues[0], hues[0], hues[0], none]
}

test "thirteen pairs get thirteen colors" {
  pairs = List.filled_by(13, n => Link { a: 2 * n, b: 2 * n + 1, price: 1 })
  scene = Scene.at(kruskal.run(pairs), 13)
  expect Set.of(pairs.filter_map(link => scene.hue_of(link.a))).size == 13
}
