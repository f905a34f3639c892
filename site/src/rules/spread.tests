import ./helpers { drawn, game_with, settled, slab }
import ./plant { Plant }

test "the spread is the farthest garden, the whole weight and the longest descent" {
  var game = game_with(slab)
  third = Plant.from_piece(drawn("1*" + "1 ".repeat(39)), 3) else panic("it's too weak")
  game.give(third, :finch)
  game.give(settled(slab), :bram)
  expect Spread.of(game) == Spread { farthest: :finch, grams: 3600, generations: 3 }
}
