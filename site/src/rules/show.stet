// The village show, where each piece that you gave is judged in its second spring.
import ./game { Game }
import ./thriving { Marks, is_thriving }
import ./village { Neighbor }

// This is after the spring's growth, and before anyone divides.
pub spec fn wins_rosette(game: Game, neighbor: Neighbor) -> Bool {
  game.gardens.get(neighbor) is some(garden)
    and garden.giver is none
    and garden.since == game.year - 2
    and garden.plant.age == 2
    and is_thriving(garden.plant.crown)
}

pub fn hold_show(edit game: Game) {
  claim every it: Neighbor {
    won = Int(wins_rosette(old game, it))
    game.rosettes_of(it) == (old game).rosettes_of(it) + won
      and game.plants_owed_by(it) == (old game).plants_owed_by(it) + won
  }

  claim identical(game, Game {
    ..old game,
    rosettes: game.rosettes,
    proud: game.proud,
    diary: game.diary,
  })

  for neighbor in game.gardens.keys() { judge(edit game, neighbor) }
}

fn judge(edit game: Game, neighbor: Neighbor) {
  garden = game.gardens[neighbor]
  if not garden.has_your_whole_gift(game.year) or garden.plant.age != 2 { return }
  marks = Marks.of(garden.plant.crown)
  if not marks.thrives() { return game.note(:missed_rosette(neighbor, marks)) }
  game.rosettes.push(neighbor)
  game.proud.push(neighbor)
  game.note(:won_rosette(neighbor))
}
