import random
import ./crown { Bud }
import ./helpers { Change, block_with, drawn }

fn a_year_on(crown: Crown, seed: Int = 1) -> Crown {
  var rng = random.new(seed)
  grown(crown, edit rng)
}

test "root ages by a year, and is wood after its sixth" {
  next = a_year_on(drawn("0 4 5 = #".replace(" ", "     ")))
  expect next.spots().map(spot => next.cells[spot]) == [:root(1), :root(5), :wood, :wood, :rot]
}

test "rot takes root that it surrounds" {
  next = a_year_on(drawn(" # #\n# 1 #\n # #"), seed: each(0..8))
  expect next.rot_grams() == 70
}

test "a bud dies with the root under it, and drops off a year later" {
  bud = Spot { column: 0, row: 0 }
  next = a_year_on(drawn("5*" + "1 ".repeat(40)))
  expect next.buds.get(bud) == Bud.dead and not a_year_on(next).buds.has(bud)
}

test "a crown that can't sprout puts on no root" {
  expect a_year_on(drawn("1*" + "1 ".repeat(20))).grams() == 210
}

test "new buds come on healthy root, clear of the others" (changes: List<Change>, seed: u8) {
  before = block_with(changes)
  after = a_year_on(before, seed: seed)
  for spot in after.buds.keys().filter(it => not before.buds.has(it)) {
    expect after.is_healthy_at(spot)
    expect after.buds.all(
      (other, _) => other == spot or other.center().distance_to(spot.center()) > 60.0
    )
  }
}
