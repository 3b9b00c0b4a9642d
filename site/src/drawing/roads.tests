import ../rules/notation

test "two links that cross at their middles keep their prices apart" {
  square = notation.parse("v1_A100x100_B400x100_C400x400_D100x400_AC1_BD2") else panic("unread")
  expect roads_of(square).map(road => (road.label.x, road.label.y))
    == [(250.0, 250.0), (310.0, 190.0)]
}

test "a price isn't hidden under a town, even where there's no clear place for it" {
  row = notation.parse("v1_A100x100_B200x100_C300x100_AB1_BC2_AC3") else panic("unread")
  expect roads_of(row).map(road => road.label.x) == [150.0, 250.0, 180.0]
}
