import ./lattice { Point }

const first_release: [u8] = embed "saves/first_release.json"

test "a pie takes twelve stalks, and can't be baked twice" {
  var game = Game { ..Game(1), stalks: 30 }
  expect game.bake_for(:okafor) and game.stalks == 18 and game.keen == [:okafor]
  expect not game.bake_for(:okafor)
}

test "the smith's first pie earns a fourth cut" {
  var game = Game { ..Game(1), wanting_pies: [smith] }
  expect game.cuts_allowed() == 3
  expect game.bake_for(smith) and game.cuts_allowed() == 4 and game.keen.is_empty()
}

test "the smith's second pie earns a plant passed on, like anyone's" {
  var game = Game { ..Game(1), wanting_pies: [:wren, smith], has_ground_spade: true }
  expect game.bake_for(smith) and game.keen == [smith] and game.wanting_pies == [:wren]
}

test "the game is finished when the last garden is planted" {
  var game = Game(1)
  for neighbor in Neighbor.all {
    expect game.finished_in is none
    game.year += 1
    game.give(copy game.beds[1], neighbor)
  }

  expect game.finished_in == 2002
}

test "a game that the first release saved is still read as it was" {
  game = json.decode<Game>(first_release.utf8_lossy())
  crown = game.beds[0].crown
  expect (crown.grams(), crown.rot_grams(), crown.wood_grams(), crown.living_buds())
    == (3010, 440, 470, 6)
  expect crown.middle() == Point { x: -97, y: 172 }
    and game.beds[1].crown.middle() == Point { x: 186, y: 14 }
  expect game.gardens.map((owner, it) => (owner, it.plant.crown.grams()))
    == [(:okafor, 1920), (:wren, 1570)]
  expect (game.year, game.stalks, game.beds[1].age, game.beds[1].generation) == (1989, 16, 2, 1)
  expect json.decode<Game>(json.encode(game)) == game
}
