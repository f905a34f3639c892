const level = Stroke { from: Point { x: 0, y: 0 }, to: Point { x: 100, y: 0 } }

test "a bud is struck up to its radius away, on either side" {
  for (y, is_struck) in [(0, true), (15, true), (-15, true), (16, false), (-16, false)] {
    expect level.strikes_bud_at(Point { x: 50, y }) == is_struck
  }
}

test "distance is measured square to a slanting cut" {
  slant = Stroke { from: Point { x: 0, y: 0 }, to: Point { x: 30, y: 40 } }
  expect slant.strikes_bud_at(Point { x: 18, y: 0 })      // 14.4 away
  expect not slant.strikes_bud_at(Point { x: 19, y: 0 })  // 15.2 away
}

test "a stroke crosses only the cells between its ends" {
  expect level.crosses_cell_at(Point { x: 90, y: 5 })
  expect not level.crosses_cell_at(Point { x: 110, y: 0 })
  expect not level.crosses_cell_at(Point { x: -10, y: 0 })
  expect not level.crosses_cell_at(Point { x: 50, y: 13 })
}

type Near = Int where -40 <= it <= 40

test "the blade agrees with plain trigonometry, wherever the piece has been pushed" (
  from: (Near, Near),
  to: (Near, Near),
  offset: (Near, Near),
) {
  if from == to { return }
  angle = F64(to.1 - from.1).atan2(F64(to.0 - from.0))
  length = F64(to.1 - from.1).hypot(F64(to.0 - from.0))
  blade = Stroke {
    from: Point { x: from.0, y: from.1 },
    to: Point { x: to.0, y: to.1 },
  }.relative_to(Point { x: offset.0, y: offset.1 })

  for x in -60..=60 by 5 {
    for y in -60..=60 by 5 {
      (east, south) = (F64(x + offset.0 - from.0), F64(y + offset.1 - from.1))
      along = east * angle.cos() + south * angle.sin()
      aside = south * angle.cos() - east * angle.sin()

      // The small margins put a point that's exactly on a boundary on its proper side.
      point = Point { x, y }
      expect blade.strikes_bud_at(point) == (aside.abs() < 15.000001)
      expect blade.crosses_cell_at(point)
        == (aside.abs() < 12.000001 and 0.000001 < along < length - 0.000001)
      expect (blade.lean(point) < 0) == (aside < -0.000001)
    }
  }
}
