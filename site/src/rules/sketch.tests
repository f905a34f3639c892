import ./helpers { Change, block_with, drawn }

test "a sketch gives each cell and bud its place" {
  crown = drawn(" 0 1*1\n1 = # 2x")
  expect crown.grams() == 70 and crown.rot_grams() == 10 and crown.living_buds() == 1
  expect crown.healthy_spots().size == 5
  expect crown.buds.get(Spot { column: 3, row: 0 }) == Bud.living
  expect crown.buds.get(Spot { column: 6, row: 1 }) == Bud.dead
  expect crown.cells.get(Spot { column: 2, row: 1 }) == Tissue.wood
}

test "a crown reads back from its sketch" (changes: List<Change>) {
  crown = block_with(changes)
  expect Sketch.of(crown).crown() == crown
}

test "a sketch that makes no sense is refused" {
  for row in ["1 ?", "1  *", "*", "9"] { expect Sketch { rows: [row] }.crown() is none }
}
