// Checking a plan for the pieces of a divided crown, and planting them.
import ./crown { Crown }
import ./division { Division }
import ./forecast { will_thrive }
import ./game { Bed, Game }
import ./homes { Home, is_wanted, plant_at }
import ./plant { Plant }
import ./show { is_set_to_win }
import ./sprouting { is_viable }
import ./village { Neighbor }
import ./wishes { Appraisal }

pub type Refusal = not_that_crown | uncut | too_many_cuts | wont_sprout | taken | not_wanted

// The division is of the crown that's in this bed, which has had a year to settle. It took
// one to three cuts, or four with a ground spade.
spec fn is_division_of(division: Division, game: Game, lifted: Bed) -> Bool {
  game.beds.get(lifted) is some(plant)
    and plant.crown == division.whole.value
    and plant.age > 0
    and division.cuts != 0
    and division.cuts <= 3 + Int(game.has_ground_spade)
}

// The piece will sprout, and if it's going to a neighbor, they've asked for such a piece.
spec fn suits(piece: Crown, home: Home, game: Game) -> Bool {
  is_viable(piece)
    and if home is :neighbor(neighbor) {
      game.wanting_plants.has(neighbor) and neighbor.wish.is_met_by(Appraisal.of(piece))
    }
}

// Each piece is composted, or has a bare place to itself that it suits.
spec fn is_fair(homes: [Home], division: Division, game: Game, lifted: Bed) -> Bool {
  every i, home in homes {
    home is :compost
      or (suits(division.pieces[i].crown, home, game)
        and (home == :bed(lifted) or plant_at(game, home) is none)
        and not homes[..i].has(home))
  }
}

// Ends a division by sending each piece to the home at the same place in `homes`.
pub fn replanted(game: Game, lifted: Bed, division: Division, homes: [Home]) -> Game {
  require homes.size == division.pieces.size

  // A fair plan is accepted, and no other.
  claim succeeds
    == (is_division_of(division, game, lifted) and is_fair(homes, division, game, lifted))

  // Each piece that isn't composted grows where it was sent, in just the shape that it was cut.
  claim if succeeds {
    every i, home in homes {
      home is :compost
        or (plant_at(result, home) is some(plant)
          and identical(plant.crown, division.pieces[i].crown)
          and plant.age == 0
          and plant.generation == game.beds[lifted].generation + 1)
    }
  }

  // No other plant is dug up or replaced.
  claim if succeeds {
    every home: Home {
      if home != :bed(lifted) and plant_at(game, home) is not none {
        identical(plant_at(result, home), plant_at(game, home))
      }
    }
  }

  // No plant comes from nowhere, and the lifted one is gone.
  claim if succeeds {
    every home: Home {
      if plant_at(result, home) is not none and not homes.has(home) {
        home != :bed(lifted) and plant_at(game, home) is not none
      }
    }
  }

  // Each living bud that was lifted is on one of the pieces, or else the diary counts it as lost.
  claim if succeeds {
    result.diary.get(game.diary.size)?.event is some(:divided(_, lost))
      and lost + division.pieces.sum(piece => piece.crown.living_buds())
        == division.whole.living_buds()
  }

  claim if succeeds { result.year == game.year and result.keeps_score_since(game) }

  // A gift is set to win just if it will thrive, and nobody else's chances change.
  claim if succeeds {
    every it: Neighbor {
      is_set_to_win(result, it)
        == if homes.has(:neighbor(it)) {
          will_thrive(result.gardens[it].plant, game)
        } else {
          is_set_to_win(game, it)
        }
    }
  }

  claim if succeeds {
    result.seed == game.seed
      and identical(
        (result.rosettes, result.keen, result.proud),
        (game.rosettes, game.keen, game.proud),
      )
  }

  var next = copy game
  parent = next.beds.swap_remove(lifted) else fail Refusal.not_that_crown
  if parent.crown != division.whole.value or parent.age == 0 { fail Refusal.not_that_crown }
  if division.cuts == 0 { fail Refusal.uncut }
  if division.cuts > game.cuts_allowed() { fail Refusal.too_many_cuts }
  next.note(:divided(division.pieces.size, division.living_buds_lost()))
  for i, home in homes {
    invariant is_fair(homes[..i], division, game, lifted) and next.keeps_score_since(game)
    invariant every other: Home {
      other is :compost
        or (plant_at(next, other) is none)
          == ((other == :bed(lifted) or plant_at(game, other) is none)
            and not homes[..i].has(other))
    }

    invariant every other: Neighbor {
      homes[..i].has(:neighbor(other))
        or next.wanting_plants.has(other) == game.wanting_plants.has(other)
    }

    invariant every other: Neighbor {
      if homes[..i].has(:neighbor(other)) {
        next.gardens.get(other) is some(gift) and gift.giver is none and gift.since == game.year
      } else {
        identical(next.gardens.get(other), game.gardens.get(other))
      }
    }

    settle(edit next, division.pieces[i].crown, parent.generation + 1, home)
  }

  next
}

fn settle(edit game: Game, piece: Crown, generation: Size, home: Home) {
  claim if succeeds and home is not :compost {
    plant_at(old game, home) is none
      and plant_at(game, home) is some(plant)
      and identical(plant.crown, piece)
      and plant.age == 0
      and plant.generation == generation
  }

  claim succeeds
    == (home is :compost or (plant_at(old game, home) is none and suits(piece, home, old game)))
  claim every other: Neighbor {
    home == :neighbor(other)
      or game.wanting_plants.has(other) == (old game).wanting_plants.has(other)
  }

  claim every other: Home {
    other == home or identical(plant_at(game, other), plant_at(old game, other))
  }

  claim game.keeps_score_since(old game)

  if home is :compost { return }
  plant = Plant.from_piece(piece, generation) else fail Refusal.wont_sprout
  if home is :bed(bed) {
    if game.beds.has(bed) { fail Refusal.taken }
    game.beds[bed] = plant
  } else if home is :neighbor(neighbor) {
    if game.gardens.has(neighbor) { fail Refusal.taken }
    if not is_wanted(game, neighbor, Appraisal.of(piece)) { fail Refusal.not_wanted }
    game.give(plant, neighbor, giver: none)
  }
}
