// All that happens between one spring and the next.
import random { Rng }
import ./game { Bed, Game, first_year }
import ./plant { is_a_year_on }
import ./replanting { Home, plant_at }
import ./show { hold_show }
import ./tending { tend_gardens, was_tended }
import ./village { Neighbor, smith }

const most_plant_wishes = 3
const most_pie_wishes = 2

// The smith first asks for a pie this many years in.
const smiths_patience = 3

// The diary forgets all but this many entries, so that a long game's save stays small.
const diary_length = 120

// The same game always has the same next year, so reloading the page can't change one's luck.
pub fn pass_year(edit game: Game) {
  claim game.year == old game.year + 1 and game.seed == old game.seed
  claim game.keeps_score_since(old game)

  // Every plant grows or dies where it is, and then the neighbors divide theirs. So no living plant
  // is replaced by someone else's, and none comes from nowhere.
  claim any grown: Game {
    (every home: Home { has_grown_at(home, grown, old game, game.year) })
      and any donor: Neighbor { was_tended(game, grown, donor) }
  }

  var rng = random.stream(game.seed, game.year)
  game.stalks = game.expected_stalks()
  game.year += 1
  grow_beds(edit game)
  grow_gardens(edit game)
  hold_show(edit game)
  spec grown = game
  tend_gardens(edit game, edit rng)
  ask_for_plants(edit game)
  ask_for_a_pie(edit game, edit rng)
  game.diary.remove_range(0, max(0, game.diary.size - diary_length))
  prove every home: Home { has_grown_at(home, grown, old game, game.year) }
}

// A plant here has had its own year's growth, and has gone if that killed it. Bare soil stays bare.
spec fn has_grown_at(home: Home, after: Game, before: Game, spring: Int) -> Bool {
  match plant_at(before, home) {
    some(plant) => is_a_year_on(plant_at(after, home), plant)
      and identical(plant_at(after, home), plant.in_spring(spring, before.seed))
    none => plant_at(after, home) is none
  }
}

fn grow_beds(edit game: Game) {
  claim every bed: Bed { has_grown_at(:bed(bed), game, old game, game.year) }
  claim identical(game, Game { ..old game, beds: game.beds, diary: game.diary })

  beds = game.beds.keys()
  for at, bed in beds {
    invariant every it: Bed {
      if beds[..at].has(it) {
        has_grown_at(:bed(it), game, old game, game.year)
      } else {
        identical(game.beds.get(it), (old game).beds.get(it))
      }
    }

    if game.beds[bed].in_spring(game.year, game.seed) is some(plant) {
      game.beds[bed] = plant
    } else {
      game.beds.swap_remove(bed)
      game.note(:died_at_home(bed))
    }
  }
}

fn grow_gardens(edit game: Game) {
  claim every neighbor: Neighbor { has_grown_at(:neighbor(neighbor), game, old game, game.year) }
  claim identical(game, Game { ..old game, gardens: game.gardens, diary: game.diary })

  owners = game.gardens.keys()
  for at, neighbor in owners {
    invariant every it: Neighbor {
      if owners[..at].has(it) {
        has_grown_at(:neighbor(it), game, old game, game.year)
      } else {
        identical(game.gardens.get(it), (old game).gardens.get(it))
      }
    }

    if game.gardens[neighbor].plant.in_spring(game.year, game.seed) is some(plant) {
      game.gardens[neighbor].plant = plant
    } else {
      game.gardens.swap_remove(neighbor)
      game.note(:died_away(neighbor))
    }
  }
}

fn ask_for_plants(edit game: Game) {
  for neighbor in game.bare_gardens() {
    if game.wanting_plants.size < most_plant_wishes and not game.wanting_plants.has(neighbor) {
      game.wanting_plants.push(neighbor)
    }
  }
}

fn ask_for_a_pie(edit game: Game, edit rng: Rng) {
  if game.wanting_pies.size >= most_pie_wishes { return }
  is_smiths_turn = game.year >= first_year + smiths_patience and not game.has_ground_spade
  if is_smiths_turn and not game.wanting_pies.has(smith) { return game.wanting_pies.push(smith) }
  hungry = game.gardens.keys().filter(it => not game.keen.has(it) and not game.wanting_pies.has(it))
  game.wanting_pies.push(rng.choice(hungry) else return)
}
