// All that happens between one spring and the next.
import random { Rng }
import ./blade { Stroke }
import ./division { Division }
import ./game { Bed, Game, first_year }
import ./lattice { Point }
import ./plant { Plant, is_a_year_on }
import ./replanting { Home, plant_at }
import ./village { Neighbor, smith }
import ./wishes { Appraisal }

const most_plant_wishes = 3
const most_pie_wishes = 2

// Neighbors won't divide a plant to share it until it weighs this much.
pub const grams_to_share = 2000

// The smith first asks for a pie this many years in.
const smiths_patience = 3

// The diary forgets all but this many entries, so that a long game's save stays small.
const diary_length = 120

// The same game always has the same next year, so reloading the page can't change one's luck.
pub fn pass_year(edit game: Game) {
  var rng = random.stream(game.seed, game.year)
  game.stalks = game.expected_stalks()
  game.year += 1
  grow_beds(edit game, edit rng)
  grow_gardens(edit game, edit rng)
  for neighbor in game.gardens.keys() { tend(edit game, neighbor, edit rng) }
  ask_for_plants(edit game)
  ask_for_a_pie(edit game, edit rng)
  game.diary.remove_range(0, max(0, game.diary.size - diary_length))
}

// A plant here has had one year's growth, and has gone if that killed it. Bare soil stays bare.
spec fn has_grown_at(home: Home, after: Game, before: Game) -> Bool {
  match plant_at(before, home) {
    some(plant) => is_a_year_on(plant_at(after, home), plant)
    none => plant_at(after, home) is none
  }
}

fn grow_beds(edit game: Game, edit rng: Rng) {
  claim every bed: Bed { has_grown_at(:bed(bed), game, old game) }
  claim identical(game, Game { ..old game, beds: game.beds, diary: game.diary })

  beds = game.beds.keys()
  for at, bed in beds {
    invariant every it: Bed {
      if beds[..at].has(it) {
        has_grown_at(:bed(it), game, old game)
      } else {
        identical(game.beds.get(it), (old game).beds.get(it))
      }
    }

    if game.beds[bed].next_year(edit rng) is some(plant) {
      game.beds[bed] = plant
    } else {
      game.beds.swap_remove(bed)
      game.note(:died_at_home(bed))
    }
  }
}

fn grow_gardens(edit game: Game, edit rng: Rng) {
  claim every neighbor: Neighbor { has_grown_at(:neighbor(neighbor), game, old game) }
  claim identical(game, Game { ..old game, gardens: game.gardens, diary: game.diary })

  owners = game.gardens.keys()
  for at, neighbor in owners {
    invariant every it: Neighbor {
      if owners[..at].has(it) {
        has_grown_at(:neighbor(it), game, old game)
      } else {
        identical(game.gardens.get(it), (old game).gardens.get(it))
      }
    }

    if game.gardens[neighbor].plant.next_year(edit rng) is some(plant) {
      game.gardens[neighbor].plant = plant
    } else {
      game.gardens.swap_remove(neighbor)
      game.note(:died_away(neighbor))
    }
  }
}

// Neighbors divide their own plants when they're crowded, or sooner if there's a reason to share.
fn tend(edit game: Game, neighbor: Neighbor, edit rng: Rng) {
  plant = game.gardens[neighbor].plant
  friend = if game.keen.has(neighbor) { nearest_bare_garden(game, neighbor) } else { none }
  would_share = game.beds.is_empty() or friend is not none
  if not plant.is_crowded() and not (would_share and plant.crown.grams() >= grams_to_share) {
    return
  }

  pieces = quartered(plant, edit rng)
  game.gardens[neighbor].plant = pieces.first() else return
  spare = pieces.get(1) else return
  if game.beds.is_empty() {
    game.beds[1] = spare
    game.note(:gave_back(neighbor))
  } else if friend is some(to) {
    game.give(spare, to, giver: neighbor)
    game.keen.retain(other => other != neighbor)
  }
}

fn nearest_bare_garden(game: Game, from: Neighbor) -> Neighbor? {
  claim if result is some(nearest) { not game.gardens.has(nearest) }

  game.bare_gardens().sorted_by(other => other.place().squared_distance_to(from.place())).first()
}

// A neighbor makes two crossing cuts, with the same spade as yours and less care. This gives the
// pieces that will sprout, best first.
fn quartered(plant: Plant, edit rng: Rng) -> List<Plant> {
  middle = plant.crown.middle()
  slant = rng.between(-600, 600)
  var division = Division(plant.crown)
  for reach in [Point { x: 600, y: slant }, Point { x: -slant, y: 600 }] {
    division =
      division.after(Stroke { from: middle.minus(reach), to: middle.plus(reach) }) else continue
  }

  plants = division.pieces.filter_map(piece => Plant.from_piece(piece.crown, plant.generation + 1))
  ranked = plants.map(it => (Appraisal.of(it.crown).promise(), it))
  ranked.sorted_by(it => -it.0).map(it => it.1)
}

fn ask_for_plants(edit game: Game) {
  for neighbor in game.bare_gardens() {
    if game.wanting_plants.size < most_plant_wishes and not game.wanting_plants.has(neighbor) {
      game.wanting_plants.push(neighbor)
    }
  }
}

fn ask_for_a_pie(edit game: Game, edit rng: Rng) {
  if game.wanting_pies.size >= most_pie_wishes { return }
  is_smiths_turn = game.year >= first_year + smiths_patience and not game.has_ground_spade
  if is_smiths_turn and not game.wanting_pies.has(smith) { return game.wanting_pies.push(smith) }
  hungry = game.gardens.keys().filter(it => not game.keen.has(it) and not game.wanting_pies.has(it))
  game.wanting_pies.push(rng.choice(hungry) else return)
}
