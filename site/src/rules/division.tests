import ./helpers { Change, block_with, drawn, slab }

fn line(x1: Int, y1: Int, x2: Int, y2: Int) -> Stroke {
  Stroke { from: Point { x: x1, y: y1 }, to: Point { x: x2, y: y2 } }
}

fn down_at(x: Int) -> Stroke { line(x, -50, x, 300) }

fn Division.then(self, stroke: Stroke) -> Division { @after(stroke) else panic("nothing was cut") }

fn Division.weights(self) -> List<Int> { @pieces.map(piece => piece.crown.grams()).sorted() }

test "a cut between buds keeps them both" {
  division = Division(drawn("1*1 1 1 1*")).then(down_at(30))
  expect division.weights() == [20, 30] and division.destroyed.is_empty()
  expect division.pieces.all(piece => piece.crown.living_buds() == 1)
}

test "a cut through a bud destroys it, and keeps the root under it" {
  division = Division(drawn("1*1 1*1 1*")).then(down_at(40))
  expect division.destroyed.keys() == [Spot { column: 4, row: 0 }]
  expect division.weights() == [20, 30]
}

test "a cut across a horseshoe makes three pieces" {
  horseshoe = drawn("1 1 1 1\n 1\n1 1 1 1 1")
  expect Division(horseshoe).then(down_at(35)).weights() == [20, 30, 50]
}

test "a stroke that misses, or has no length, cuts nothing" {
  division = Division(drawn("1*1 1"))
  expect division.after(down_at(200)) is none
  expect division.after(line(20, 0, 20, 0)) is none
  expect division.after(line(30, -90, 30, -40)) is none
}

test "a short stroke goes right through the piece that it's on, and spares the others" {
  halves = Division(drawn("1 1 1 1*\n 1 1 1 1\n1 1 1 1")).then(down_at(35))
  thirds = halves.then(line(-10, 8, 15, 8))
  expect thirds.weights() == [20, 40, 60] and thirds.destroyed.is_empty()
  expect halves.then(line(-10, 8, 90, 8)).destroyed.size == 1
}

test "a piece is cut where it lies, after it has been pushed aside" {
  var division = Division(drawn("1 ".repeat(15) + "1*" + "1 ".repeat(4))).then(down_at(190))
  division.spread_out()
  expect division.pieces.map(piece => piece.offset.x).sorted() == [-25, 25]
  expect division.then(down_at(325)).destroyed.size == 1
  expect division.then(down_at(300)).destroyed.is_empty()
}

test "pieces are pushed apart up and down too" {
  var division = Division(drawn(slab)).then(line(-50, 76, 400, 76))
  division.spread_out()
  expect division.pieces.map(piece => piece.offset.y) == [-10, 10]
}

test "a dead bud that's struck isn't counted as a loss" {
  division = Division(drawn("1 1*1\n 1 1\n1 1x1")).then(down_at(25))
  expect division.destroyed.size == 2 and division.living_buds_lost() == 1
}

test "one cut across the largest of crowns makes just two pieces" {
  rows = "1 ".repeat(25) + "\n" + " 1".repeat(25) + "\n"
  expect Division(drawn(rows.repeat(10))).then(down_at(45)).weights() == [500, 4500]
}

test "cells that touch are parted just when a cut goes between them" (
  changes: List<Change>,
  ends: (u8, u8, u8, u8),
) {
  (crown, stroke) = (block_with(changes), line(ends.0, ends.1, ends.2, ends.3))
  division = Division(crown).after(stroke) else return
  for piece in division.pieces {
    for spot, _ in piece.crown.cells {
      for next in spot.neighbors().filter(it => crown.cells.has(it)) {
        is_same_side = (stroke.lean(spot.center()) < 0) == (stroke.lean(next.center()) < 0)
        expect piece.crown.cells.has(next) == is_same_side
      }
    }
  }
}

test "each piece is one lump, on one side of each of its cuts" (
  changes: List<Change>,
  strokes: List<(u8, u8, u8, u8)>,
) {
  var division = Division(block_with(changes))
  for (x1, y1, x2, y2) in strokes[..min(strokes.size, 4)] {
    division = division.after(line(x1, y1, x2, y2)) else continue
    division.spread_out()
  }

  for piece in division.pieces {
    if piece.faces.is_empty() { continue }
    spots = piece.crown.cells.keys()
    expect patch_around(spots[0], Set.of(spots)).size == spots.size
    for face in piece.faces {
      expect Set.of(spots.map(spot => face.lean(spot.center()) < 0)).size == 1
    }
  }
}

fn Division.then_swept(self, stroke: Stroke) -> Division {
  var next = @then(stroke)
  next.sweep()
  next
}

fn Division.crumb_weights(self) -> List<Int> { @crumbs.map(crumb => crumb.crown.grams()) }

// One row of 400 g, with a bud on its first cell and another on its last.
const strip = "1*" + "1 ".repeat(38) + "1*"

test "100 g is a crumb, and 110 g isn't" {
  trimmed = Division(drawn(strip)).then_swept(down_at(190))
  expect trimmed.weights() == [300] and trimmed.crumb_weights() == [100] and trimmed.cuts == 1
  parted = Division(drawn(strip)).then_swept(down_at(210))
  expect parted.weights() == [110, 290] and parted.crumbs.is_empty()
}

test "a line across where a crumb lay cuts nothing" {
  expect Division(drawn(strip)).then(down_at(190)).after(down_at(90)) is not none
  expect Division(drawn(strip)).then_swept(down_at(190)).after(down_at(90)) is none
}

test "crumbs pile up from cut to cut, and their buds are lost but not destroyed" {
  division = Division(drawn(strip)).then_swept(down_at(50)).then_swept(down_at(750))
  expect division.weights() == [350] and division.crumb_weights() == [30, 20]
  expect division.living_buds_swept() == 2 and division.living_buds_lost() == 2
  expect division.living_buds_kept() == 0 and division.living_buds_destroyed() == 0
}

test "a small crown can be swept away altogether" {
  division = Division(drawn(strip))
    .then_swept(down_at(390))
    .then_swept(down_at(190))
    .then_swept(down_at(590))
  expect division.pieces.is_empty() and division.crumb_weights() == [100, 100, 100, 100]
  expect division.after(down_at(90)) is none
}
