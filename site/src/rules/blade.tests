const level = Stroke { from: Point { x: 0, y: 0 }, to: Point { x: 100, y: 0 } }

test "a bud is struck up to its radius away, on either side" {
  for (y, is_struck) in [(0, true), (15, true), (-15, true), (16, false), (-16, false)] {
    expect level.strikes_bud_at(Point { x: 50, y }) == is_struck
  }
}

test "distance is measured square to a slanting cut" {
  slant = Stroke { from: Point { x: 0, y: 0 }, to: Point { x: 30, y: 40 } }
  expect slant.strikes_bud_at(Point { x: 18, y: 0 })      // 14.4 away
  expect not slant.strikes_bud_at(Point { x: 19, y: 0 })  // 15.2 away
}

test "a stroke crosses only the cells between its ends" {
  expect level.crosses_cell_at(Point { x: 90, y: 5 })
  expect not level.crosses_cell_at(Point { x: 110, y: 0 })
  expect not level.crosses_cell_at(Point { x: -10, y: 0 })
  expect not level.crosses_cell_at(Point { x: 50, y: 13 })
}
