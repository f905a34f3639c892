fn at(column: Int, row: Int) -> Spot { Spot { column, row } }

test "neighbors are all about 20 apart" {
  for next in at(3, -1).neighbors() {
    expect next.center().distance_to(at(3, -1).center()).round() == 20.0
  }
}

test "a patch follows a bend, and stops at a gap" {
  allowed = Set.of([at(0, 0), at(2, 0), at(3, 1), at(2, 2), at(6, 0), at(8, 0)])
  expect patch_around(at(0, 0), allowed) == [at(0, 0), at(2, 0), at(3, 1), at(2, 2)]
  expect patch_around(at(8, 0), allowed) == [at(8, 0), at(6, 0)]
}
