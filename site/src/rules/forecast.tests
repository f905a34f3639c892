import json
import ./helpers { game_with, overgrown, settled, slab }
import ./seasons { pass_year }

test "a plant grows into just what was foreseen, through pies and reloads" {
  var game = Game(each(0..4))
  game.beds[0] = settled(slab)
  foreseen = game.beds.map((bed, plant) => (bed, look_ahead(plant, game)))
  for years in 0..3 {
    for neighbor in copy game.wanting_pies { _ = game.bake_for(neighbor) }
    pass_year(edit game)
    game = json.decode<Game>(json.encode(game))
    for (bed, springs) in foreseen { expect game.beds.get(bed) == springs.get(years) }
  }

  expect game.beds[0].age == 7
}

test "nothing is foreseen from the spring that a plant dies" {
  (age, springs) = each((5, 0), (4, 1), (3, 2))
  game = game_with(overgrown(age))
  expect look_ahead(game.beds[1], game).size == springs
}

test "an outlook tells of a death in the first or second spring, and of none later" {
  (age, death) = each((5, some(1988)), (4, some(1989)), (3, none))
  game = game_with(overgrown(age))
  outlook = outlook_for(game.beds[1], game)
  expect if death is some(spring) { outlook == :dies(spring) } else { outlook is :falls_short(_) }
}
