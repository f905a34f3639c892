// The village show, where each piece that you gave is judged in its second spring.
import ./forecast { will_thrive }
import ./game { Game }
import ./thriving { Marks, is_thriving, springs_until_show }
import ./village { Neighbor }

// This is after the spring's growth, and before anyone divides.
pub spec fn wins_rosette(game: Game, neighbor: Neighbor) -> Bool {
  game.gardens.get(neighbor) is some(garden)
    and garden.giver is none
    and garden.since == game.year - 2
    and garden.plant.age == 2
    and is_thriving(garden.plant.crown)
}

// They have a gift of yours that's still to be judged, and will thrive. In the spring that it's
// given, that's just what its row said.
pub spec fn is_set_to_win(game: Game, neighbor: Neighbor) -> Bool {
  garden = game.gardens.get(neighbor) else return false
  if garden.giver is not none { return false }
  if garden.since == game.year and garden.plant.age == 0 {
    will_thrive(garden.plant, game)
  } else if garden.since == game.year - 1 and garden.plant.age == 1 {
    game.year < Int.max_value()
      and garden.plant.in_spring(game.year + 1, game.seed) is some(next)
      and is_thriving(next.crown)
  } else {
    false
  }
}

pub fn hold_show(edit game: Game) {
  claim every it: Neighbor {
    won = Int(wins_rosette(old game, it))
    game.rosettes_of(it) == (old game).rosettes_of(it) + won
      and game.plants_owed_by(it) == (old game).plants_owed_by(it) + won
  }

  claim identical(game, Game {
    ..old game,
    rosettes: game.rosettes,
    proud: game.proud,
    diary: game.diary,
  })

  owners = game.gardens.keys()
  for at, neighbor in owners {
    invariant every it: Neighbor {
      won = Int(owners[..at].has(it) and wins_rosette(old game, it))
      game.rosettes_of(it) == (old game).rosettes_of(it) + won
        and game.plants_owed_by(it) == (old game).plants_owed_by(it) + won
    }

    prove not owners[..at].has(neighbor)
    judge(edit game, neighbor)
  }
}

fn judge(edit game: Game, neighbor: Neighbor) {
  claim every it: Neighbor {
    won = Int(it == neighbor and wins_rosette(old game, it))
    game.rosettes_of(it) == (old game).rosettes_of(it) + won
      and game.plants_owed_by(it) == (old game).plants_owed_by(it) + won
  }

  garden = game.gardens[neighbor]
  if not garden.has_your_whole_gift(game.year) or garden.plant.age != springs_until_show { return }
  marks = Marks.of(garden.plant.crown)
  if not marks.thrives() { return game.note(:missed_rosette(neighbor, marks)) }
  game.rosettes.push(neighbor)
  game.proud.push(neighbor)
  game.note(:won_rosette(neighbor))
}
