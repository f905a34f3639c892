import random
import ./helpers { Change, block_with, drawn, slab }

fn a_year_on(crown: Crown, seed: Int = 1) -> Crown {
  var rng = random.new(seed)
  grown(crown, edit rng)
}

test "root ages by a year, and is wood after its sixth" {
  next = a_year_on(drawn("0 4 5 = #".replace(" ", "     ")))
  expect next.spots().map(spot => next.cells[spot]) == [:root(1), :root(5), :wood, :wood, :rot]
}

test "rot takes root that it surrounds" {
  next = a_year_on(drawn("  # #\n # 1 #\n  # #"), seed: each(0..8))
  expect next.rot_grams() == 70
}

test "a bud dies when its root turns to wood or rots, and drops off a year later" {
  bud = Spot { column: 0, row: 0 }
  next = a_year_on(drawn(each("5*", "#*") + "1 ".repeat(40)))
  expect next.buds.get(bud) == Bud.dead and not a_year_on(next).buds.has(bud)
}

test "a crown that can't sprout puts on no root" {
  expect a_year_on(drawn("1*" + "1 ".repeat(20))).grams() == 210
}

test "new buds come on healthy root, clear of the others" (changes: List<Change>, seed: u8) {
  before = block_with(changes)
  after = a_year_on(before, seed: seed)
  for spot in after.buds.keys().filter(it => not before.buds.has(it)) {
    expect after.is_healthy_at(spot)
    expect after.buds.all(
      (other, _) => other == spot or other.center().distance_to(spot.center()) > 60.0
    )
  }
}

test "a crown puts on three to five knobs by its buds, two if it's crowded, and none if it's full" {
  for (buds, cells, knobs) in [
    (1, 40, 3), (2, 40, 4), (4, 299, 5), (4, 300, 2), (4, 459, 2), (4, 460, 0),
  ] {
    crown = drawn("1*".repeat(buds) + "1 ".repeat(cells - buds))
    expect a_year_on(crown).grams() == crown.grams() + knobs * 160
  }
}

test "a year brings one or two buds, if there's young root with room for them" {
  bare = drawn(slab.replace("1", "0").replace("*", " ").replace("x", " "))
  expect Set.of(List.filled_by(20, seed => a_year_on(bare, seed: seed).buds.size)) == Set.of([1, 2])
}

test "away from old rot, a year starts at most one small patch" (changes: List<Change>, seed: u8) {
  before = block_with(changes)
  after = a_year_on(before, seed: seed)
  fresh = after.spots().filter(spot => after.cells[spot] is :rot and not is_by_rot(before, spot))
  expect fresh.is_empty()
    or after.spots().any(start => fresh.all(it => it == start or start.neighbors().has(it)))
}

test "a fresh patch of rot is about four cells" {
  clean = drawn(slab.replace("#", "1"))
  patches =
    List.filled_by(100, seed => a_year_on(clean, seed: seed).rot_grams()).filter(it => it > 0)
  expect 35 <= patches.sum() / patches.size <= 50
}

fn is_by_rot(crown: Crown, spot: Spot) -> Bool {
  crown.cells.get(spot) is some(:rot)
    or spot.neighbors().any(next => crown.cells.get(next) is some(:rot))
}

test "rot starts in about four crowns out of ten, or nine if they're crowded" {
  for (cells, fewest, most) in [(20, 30, 50), (300, 82, 97)] {
    crown = drawn("1 ".repeat(cells))
    rotten =
      List.filled_by(100, seed => a_year_on(crown, seed: seed)).count(it => it.rot_grams() > 0)
    expect fewest <= rotten <= most
  }
}

test "beside one rotten cell, root rots about one year in five, and wood three in ten" {
  // The rest of the row is there so that a fresh outbreak seldom lands on the cell that's watched.
  for (tissue, fewest, most) in [("1", 165, 240), ("=", 265, 345)] {
    crown = drawn("# {tissue} " + "= ".repeat(60))
    rotted =
      List.filled_by(1000, seed => a_year_on(crown, seed: seed).cells[Spot { column: 2, row: 0 }])
    expect fewest <= rotted.count(it => it is :rot) <= most
  }
}

test "each fed bud gets a knob of its own, and a starved bud gets none" {
  row = "1*" + "1 ".repeat(60) + "1*= = " + "= ".repeat(30) + "1*1 1"
  added = a_year_on(drawn(row), seed: each(0..6)).cells.keys().filter(spot => spot.row != 0)
  expect added.any(spot => spot.column < 20) and added.any(spot => spot.column > 100)
  expect added.all(spot => spot.column < 150)
}

test "a new bud has healthy root all round it" {
  next =
    a_year_on(drawn(slab.replace("1", "0").replace("*", " ").replace("x", " ")), seed: each(0..12))
  expect next.buds.all((spot, _) => spot.neighbors().all(it => next.is_healthy_at(it)))
}
