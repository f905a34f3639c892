// The honeycomb that crowns grow on. A crown is a set of its cells, so a cut can share them out
// with nothing lost to rounding.

// A place on the honeycomb. Cells in a row are two columns apart, and each row is shifted by one
// column from the last.
pub data Spot { column: Int, row: Int } where column.floor_mod(2) == row.floor_mod(2)

// This is none if the place falls between two cells.
pub fn Spot.at(column: Int, row: Int) -> Spot? {
  if column.floor_mod(2) != row.floor_mod(2) { return none }
  Spot { column, row }
}

// A place on the bench, where neighboring cells are about 20 apart.
pub data Point { x: Int, y: Int }

pub fn Point.plus(self, other: Point) -> Point { Point { x: @x + other.x, y: @y + other.y } }

pub fn Point.minus(self, other: Point) -> Point { Point { x: @x - other.x, y: @y - other.y } }

pub fn Point.distance_to(self, other: Point) -> F64 { F64(@x - other.x).hypot(F64(@y - other.y)) }

pub fn Point.squared_distance_to(self, other: Point) -> Int {
  (@x - other.x).pow(2) + (@y - other.y).pow(2)
}

pub fn Spot.center(self) -> Point { Point { x: @column * 10, y: @row * 17 } }

// A Map's own order depends on how it was built, which is different after a reload. So anything
// that has to come out the same each time goes by this order.
pub fn in_reading_order(spots: [Spot]) -> List<Spot> {
  spots.sorted_by(spot => (spot.row, spot.column))
}

pub spec fn comes_before(a: Spot, b: Spot) -> Bool {
  a.row < b.row or (a.row == b.row and a.column + 2 <= b.column)
}

pub spec fn touches(a: Spot, b: Spot) -> Bool {
  (across, down) = ((a.column - b.column).abs(), (a.row - b.row).abs())
  (across == 2 and down == 0) or (across == 1 and down == 1)
}

// The six spots around this one, clockwise from the east.
pub fn Spot.neighbors(self) -> [Spot; 6] {
  claim every other: Spot { result.has(other) == touches(self, other) }

  [
    Spot { column: @column + 2, row: @row },
    Spot { column: @column + 1, row: @row + 1 },
    Spot { column: @column - 1, row: @row + 1 },
    Spot { column: @column - 2, row: @row },
    Spot { column: @column - 1, row: @row - 1 },
    Spot { column: @column + 1, row: @row - 1 },
  ]
}

// No spot is listed twice, and each one after the first touches an earlier one.
pub spec fn is_connected(spots: [Spot]) -> Bool {
  (every later in 0..spots.size {
    every earlier in 0..later { spots[earlier] != spots[later] }
  })
    and (every later in 1..spots.size {
      any earlier in 0..later { touches(spots[earlier], spots[later]) }
    })
}

// Every allowed spot that touches one of `explored` is in the patch.
pub spec fn is_complete(explored: [Spot], patch: [Spot], allowed: Set<Spot>) -> Bool {
  every spot in explored {
    every other in allowed {
      if touches(spot, other) { patch.has(other) }
    }
  }
}

// All that can be reached from `start` by stepping only on allowed spots.
pub fn patch_around(start: Spot, allowed: Set<Spot>) -> List<Spot> {
  proved require allowed.has(start)
  claim result.size > 0 and result[0] == start
  claim every spot in result { allowed.has(spot) }
  claim is_connected(result)
  claim is_complete(result, result, allowed)

  var patch: List<Spot> = [start], seen = Set<Spot>(), done: Size = 0
  seen.add(start)
  while done < patch.size {
    // The patch stays connected, and holds all the allowed neighbors of the spots that are done.
    invariant is_connected(patch) and is_complete(patch[..done], patch, allowed)
    invariant every spot: Spot { seen.has(spot) == patch.has(spot) }

    around = patch[done].neighbors()
    for at, next in around {
      invariant is_connected(patch) and is_complete(patch[..done], patch, allowed)
      invariant every spot: Spot { seen.has(spot) == patch.has(spot) }
      invariant every spot in around[..at] {
        if allowed.has(spot) { patch.has(spot) }
      }

      if allowed.has(next) and not seen.has(next) {
        seen.add(next)
        patch.push(next)
      }
    }

    done += 1
  }

  patch
}
