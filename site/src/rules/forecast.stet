// What's in store for a plant that's left whole.
import ./game { Game }
import ./plant { Plant }
import ./thriving { Marks, is_thriving, springs_until_show }

pub const springs_ahead = 3

// The plant in each of the next three springs. The list stops short if it dies.
pub fn look_ahead(plant: Plant, game: Game) -> List<Plant> {
  claim result.size <= 3
  claim identical(result.get(0), plant.in_spring(game.year + 1, game.seed))
  claim identical(result.get(1), result.get(0)?.in_spring(game.year + 2, game.seed))
  claim identical(result.get(2), result.get(1)?.in_spring(game.year + 3, game.seed))

  var springs = List<Plant>()
  for years in 1..=springs_ahead {
    next = (springs.last() else plant).in_spring(game.year + years, game.seed) else break
    springs.push(next)
  }

  springs
}

// Left whole from this spring, it's alive and thriving two springs later.
pub spec fn will_thrive(piece: Plant, game: Game) -> Bool {
  game.year + 2 <= Int.max_value()
    and piece.in_spring(game.year + 1, game.seed) is some(first)
    and first.in_spring(game.year + 2, game.seed) is some(second)
    and is_thriving(second.crown)
}

pub type Outlook = thrives | falls_short(Marks) | dies(spring: Int)

// How a piece that's planted this spring will do by the show.
pub fn outlook_for(piece: Plant, game: Game) -> Outlook {
  claim (result is :thrives) == will_thrive(piece, game)

  // This never disagrees with looking ahead.
  claim if look_ahead(piece, game) returns springs {
    match result {
      :thrives => springs.size >= 2 and is_thriving(springs[1].crown)
      :falls_short(marks) => springs.size >= 2
        and not is_thriving(springs[1].crown)
        and marks == Marks.of(springs[1].crown)
      :dies(spring) => springs.size < 2 and spring == game.year + 1 + springs.size
    }
  }

  var grown: Plant? = none
  for years in 1..=springs_until_show {
    spring = game.year + years
    grown = (grown else piece).in_spring(spring, game.seed) else return :dies(spring)
  }

  marks = Marks.of((grown else piece).crown)
  if marks.thrives() { :thrives } else { :falls_short(marks) }
}

// A year later, looking ahead shows the same two springs again.
pub proof fn later_look_agrees(plant: Plant, game: Game, next_game: Game) {
  require next_game.year == game.year + 1 and next_game.seed == game.seed
  claim if look_ahead(plant, game) returns springs {
    if springs.first() is some(next) {
      if look_ahead(next, next_game) returns later {
        identical(later.get(0), springs.get(1)) and identical(later.get(1), springs.get(2))
      }
    }
  }
}
