test "a pie takes twelve stalks, and can't be baked twice" {
  var game = Game { ..Game(1), stalks: 30 }
  expect game.bake_for(:okafor) and game.stalks == 18 and game.keen == [:okafor]
  expect not game.bake_for(:okafor)
}

test "the smith's first pie earns a fourth cut" {
  var game = Game { ..Game(1), wanting_pies: [smith] }
  expect game.cuts_allowed() == 3
  expect game.bake_for(smith) and game.cuts_allowed() == 4 and game.keen.is_empty()
}

test "the game is finished when the last garden is planted" {
  var game = Game(1)
  for neighbor in Neighbor.all {
    expect game.finished_in is none
    game.year += 1
    game.give(copy game.beds[1], neighbor)
  }

  expect game.finished_in == 2002
}
