import ../rules/helpers { links_of, town }

test "Prim's working starts a tree for each piece, whatever order the links came in" {
  offered = links_of("XY0 ST7 PS3 PQ2 QT4 PT4")
  expect working_for(Problem([town("M")], each(offered, offered.reversed())), :prim, town("M"))
    == """
      Prim's method
      1. Start a tree at M
      2. Start a tree at P
      3. Accept P–Q at 2 (divide around P)
      4. Accept P–S at 3 (divide around P and Q)
      5. Accept P–T at 4 (divide around P, Q and S)
      6. Reject Q–T at 4 (loop Q–P–T–Q)
      7. Reject S–T at 7 (loop S–P–T–S)
      8. Start another tree at X
      9. Accept X–Y at 0 (divide around X)
      10. 3 trees with 4 links, for a total of 9
      Accepted in order: P–Q, P–S, P–T, X–Y
      """
}

test "Borůvka's working gives its rounds" {
  expect working_for(Problem([], links_of("CD4 AD5 BC2 AB3")), :boruvka, 0) == """
    Borůvka's method
    1. Round 1: 4 groups each pick their cheapest link out
    2. Accept B–C at 2 (divide around B)
    3. Accept A–B at 3 (divide around A)
    4. Accept C–D at 4 (divide around D)
    5. Reject A–D at 5 (loop A–B–C–D–A)
    6. The 4 towns are joined by 3 links, for a total of 9
    Accepted in order: B–C, A–B, C–D
    """
}

test "the working says which links must be built, and why a ticked one is rejected" {
  expect working_for(Problem([], links_of("AB4* BC5* AC8* CD1 BD2")), :kruskal, 0) == """
    Kruskal's method
    1. Accept A–B at 4 (must be built)
    2. Accept B–C at 5 (must be built)
    3. Reject A–C at 8 (loop A–B–C–A, whose links are all ticked)
    4. Accept C–D at 1 (divide around D)
    5. Reject B–D at 2 (loop B–C–D–B)
    6. The 4 towns are joined by 3 links, for a total of 10
    Accepted in order: A–B, B–C, C–D
    """
}

test "Borůvka's working doesn't call a ticked pick the cheapest" {
  expect working_for(Problem([], links_of("AB4 BC5 CD6 AD7 AC8 BD9*")), :boruvka, 0)
    .contains("\n1. Round 1: 4 groups each pick a link out\n2. Accept B–D at 9 (must be built)\n")
}
