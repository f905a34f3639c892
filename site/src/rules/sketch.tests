import ./helpers { Change, block_with, drawn }

test "a sketch gives each cell and bud its place" {
  crown = drawn("0 1*1\n 1 = # 2x")
  expect crown.grams() == 70 and crown.rot_grams() == 10 and crown.living_buds() == 1
  expect crown.healthy_spots().size == 5
  expect crown.buds.get(Spot { column: 2, row: 0 }) == Bud.living
  expect crown.buds.get(Spot { column: 7, row: 1 }) == Bud.dead
  expect crown.cells.get(Spot { column: 3, row: 1 }) == Tissue.wood
}

test "a crown reads back from its sketch" (changes: List<Change>) {
  crown = block_with(changes)
  expect Sketch.of(crown).crown() == crown
}

test "a crown reads back from above and left of where it began, with an empty row in it" {
  sketch = Sketch { left: -7, top: -3, rows: ["    5x  #*", "", "0*1 =x"] }
  expect sketch.crown().map(crown => Sketch.of(crown)) == sketch
}

test "a sketch that makes no sense is refused" {
  for row in ["1 ?", "1  *", "*", "9"] { expect Sketch { rows: [row] }.crown() is none }
}

// Such a cell could sit where its neighbor's bud is written, and be moved by the next save.
test "a cell that's off the honeycomb is refused" {
  expect Sketch { rows: ["11 1"] }.crown() is none and Sketch { rows: ["1", "1"] }.crown() is none
  expect Sketch { left: -3, top: 0, rows: ["1"] }.crown() is none
  expect Sketch { left: -3, top: 1, rows: ["1"] }.crown() is not none
}
