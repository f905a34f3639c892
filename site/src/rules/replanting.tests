import ./blade { Stroke }
import ./helpers { game_with, quartered, settled, slab }
import ./lattice { Point }

test "each piece goes to its home, as the next generation" {
  game = game_with(slab)
  next = replanted(game, 1, quartered(game), [:bed(0), :compost, :neighbor(:wren), :compost])
  expect next.beds.keys() == [0] and next.beds[0].crown.rot_grams() == 20
  expect next.gardens.keys() == [:wren] and next.gardens[:wren].plant.generation == 1
  expect next.gardens[:wren].giver is none
  expect next.wanting_plants == [:okafor, :lindqvist]
  expect not next.can_lift(0)
}

test "a plan that breaks a rule is refused" {
  var game = game_with(slab)
  game.beds[2] = settled(slab)
  cut = quartered(game)
  expect replanted(game, 1, cut, [:compost, :bed(0), :compost, :compost]) fails Refusal.wont_sprout
  expect replanted(game, 1, cut, [:bed(2), :compost, :compost, :compost]) fails Refusal.taken
  expect replanted(game, 1, cut, [:bed(0), :compost, :bed(0), :compost]) fails Refusal.taken
  for who in [Neighbor.lindqvist, :pym] {
    expect replanted(game, 1, cut, [
      :neighbor(who),
      :compost,
      :compost,
      :compost,
    ]) fails Refusal.not_wanted
  }

  expect replanted(game, 1, Division(cut.whole), [:bed(1)]) fails Refusal.uncut
}

test "a fourth cut can be planted only with a ground spade" {
  var game = game_with(slab), division = quartered(game)
  for x in [75, 235] {
    stroke = Stroke { from: Point { x, y: -50 }, to: Point { x, y: 300 } }
    division = division.after(stroke) else panic("the cut missed")
  }

  plan = List.filled(division.pieces.size, Home.compost)
  expect replanted(game, 1, division, plan) fails Refusal.too_many_cuts
  game.has_ground_spade = true
  expect replanted(game, 1, division, plan) succeeds
}

test "cuts made on one crown can't be planted from another bed" {
  var game = game_with(slab)
  game.beds[2] = settled(slab.replace("#", "1"))
  plan: List<Home> = [:bed(0), :compost, :compost, :compost]
  expect replanted(game, 2, quartered(game), plan) fails Refusal.not_that_crown
  expect replanted(game, 0, quartered(game), plan) fails Refusal.not_that_crown
}

test "one division can't be planted twice" {
  game = game_with(slab)
  plan: List<Home> = [:bed(1), :compost, :compost, :compost]
  next = replanted(game, 1, quartered(game), plan)
  expect replanted(next, 1, quartered(game), plan) fails Refusal.not_that_crown
}
