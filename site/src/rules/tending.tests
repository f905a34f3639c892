import random
import ./helpers { game_with, settled, slab }

// The slab's 1,600 g, with rows of plain root below it to make up this weight.
fn slab_of(grams: Int) -> Text {
  var picture = Text(slab)
  for cell in 160..grams / 10 {
    if cell % 16 == 0 { picture.add("\n" + " ".repeat(cell / 16 % 2)) }
    picture.add("1 ")
  }

  picture
}

fn next_door(picture: Str) -> Game {
  var game = game_with(slab)
  game.give(settled(picture), :okafor)
  game
}

fn tended(take game: Game, seed: Int = 1) -> Game {
  var rng = random.new(seed)
  tend(edit game, :okafor, edit rng)
  game
}

test "a neighbor with nobody to share with divides a plant once it's crowded" {
  roomy = next_door(slab_of(2990))
  expect tended(roomy) == roomy
  next = tended(next_door(slab_of(3000)))
  kept = next.gardens[:okafor].plant
  expect kept.generation == 1 and kept.age == 0 and kept.crown.grams() < 1000
  expect next.gardens.size == 1 and next.beds == roomy.beds
}

test "a neighbor who's had a pie divides at 2,000 g, and gives away a different piece" {
  small = Game { ..next_door(slab_of(1990)), keen: [:okafor] }
  expect tended(small) == small
  next = tended(Game { ..next_door(slab_of(2000)), keen: [:okafor] }, seed: each(0..6))
  (kept, spare) = (next.gardens[:okafor].plant.crown, next.gardens[:bram].plant.crown)
  expect kept.cells.all((spot, _) => not spare.cells.has(spot))
  expect Appraisal.of(kept).promise() >= Appraisal.of(spare).promise()
  expect next.keen.is_empty() and next.diary.last()?.event == :passed_on(:okafor, :bram)
}

test "your bare beds come before a friend, who's still owed a piece" {
  next = tended(Game { ..next_door(slab_of(2000)), keen: [:okafor], beds: Map() })
  kept = next.gardens[:okafor].plant.crown
  expect next.beds[1].crown.cells.all((spot, _) => not kept.cells.has(spot))
  expect next.gardens.size == 1 and next.keen == [:okafor]
}

test "with only one piece that sprouts, a neighbor keeps it and still owes a plant" {
  one_bud = slab_of(3000).replace("*", " ").replace("1 # #", "1*1 1")
  next = tended(Game { ..next_door(one_bud), keen: [:okafor] })
  expect next.gardens[:okafor].plant.generation == 1
  expect next.gardens.size == 1 and next.keen == [:okafor]
}

test "a plant is left whole if no piece of it would sprout" {
  // Its only bud is in the middle, where the cuts cross.
  game = next_door("1 ".repeat(150) + "1*" + "1 ".repeat(150))
  expect tended(game) == game
}

test "a neighbor doesn't always cut the same way" {
  game = next_door(slab_of(3000))
  expect tended(game, seed: 1).gardens != tended(game, seed: 2).gardens
}

test "a neighbor's two cuts make four pieces of about the same weight" {
  division = quartered(settled(slab_of(2880)).crown, each(-600, -250, 0, 400, 600))
  expect division.cuts == 2 and division.pieces.size == 4
  expect division.pieces.all(piece => 640 <= piece.crown.grams() <= 800)
}
