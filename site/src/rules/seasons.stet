// All that happens between one spring and the next.
import random { Rng }
import ./forecast { look_ahead }
import ./game { Bed, Game, first_year }
import ./homes { Home, plant_at }
import ./plant { is_a_year_on }
import ./show { hold_show, is_set_to_win, wins_rosette }
import ./tending { has_tended_garden, stays_tended, tend_gardens, tends_each_garden, was_tended }
import ./village { Neighbor, smith }

const most_plant_wishes = 3
const most_pie_wishes = 2

// The smith first asks for a pie this many years in.
const smiths_patience = 3

// The diary forgets all but this many entries, so that a long game's save stays small.
const diary_length = 120

// The same game always has the same next year, so reloading the page can't change one's luck.
pub fn pass_year(edit game: Game) {
  claim game.year == old game.year + 1 and game.seed == old game.seed
  claim game.keeps_score_since(old game)

  // Every plant grows or dies where it is, and then the neighbors divide theirs. So no living plant
  // is replaced by someone else's, and none comes from nowhere. In between, each new rosette adds
  // one plant to what its winner owes, and nothing else does.
  claim any judged: Game { is_halfway(judged, game, old game) }

  // Each plant is now just what looking ahead showed, unless a neighbor has divided it.
  claim every home: Home {
    if plant_at(old game, home) is some(plant)
        and look_ahead(plant, old game).first() is some(shown) {
      plant_at(game, home) is some(now)
        and (identical(now, shown) or (home is :neighbor(_) and now.age == 0))
    }
  }

  // No rosette is ever taken back. A gift that's set to win stays so until it becomes one rosette,
  // and there's no other way to get one.
  claim every it: Neighbor { game.rosettes_of(it) >= (old game).rosettes_of(it) }
  claim every it: Neighbor {
    is_dated_ahead(old game, it)
      or game.rosettes_of(it) + Int(is_set_to_win(game, it))
        == (old game).rosettes_of(it) + Int(is_set_to_win(old game, it))
  }

  var rng = random.stream(game.seed, game.year)
  game.stalks = game.expected_stalks()
  game.year += 1
  grow_beds(edit game)
  grow_gardens(edit game)
  spec grown = game
  hold_show(edit game)
  spec judged = game
  tend_gardens(edit game, edit rng)
  spec tended = game
  ask_for_plants(edit game)
  ask_for_a_pie(edit game, edit rng)
  forget_old_entries(edit game)

  // That's all the work. These steps are only for the proof.
  prove every donor: Neighbor {
    if was_tended(tended, judged, donor) { was_tended(game, judged, donor) }
  } by {
    stays_tended(game, tended, judged, donor)
  }

  prove any donor: Neighbor { was_tended(game, judged, donor) }
  proof stages_make_a_year(old game, grown, judged, game)
}

fn grow_beds(edit game: Game) {
  claim every bed: Bed { has_grown_at(:bed(bed), game, old game, game.year) }
  claim identical(game, Game { ..old game, beds: game.beds, diary: game.diary })

  beds = game.beds.keys()
  for at, bed in beds {
    invariant every it: Bed {
      if beds[..at].has(it) {
        has_grown_at(:bed(it), game, old game, game.year)
      } else {
        identical(game.beds.get(it), (old game).beds.get(it))
      }
    }

    if game.beds[bed].in_spring(game.year, game.seed) is some(plant) {
      game.beds[bed] = plant
    } else {
      game.beds.swap_remove(bed)
      game.note(:died_at_home(bed))
    }
  }
}

fn grow_gardens(edit game: Game) {
  claim every neighbor: Neighbor { has_grown_at(:neighbor(neighbor), game, old game, game.year) }
  claim identical(game, Game { ..old game, gardens: game.gardens, diary: game.diary })

  owners = game.gardens.keys()
  for at, neighbor in owners {
    invariant every it: Neighbor {
      if owners[..at].has(it) {
        has_grown_at(:neighbor(it), game, old game, game.year)
      } else {
        identical(game.gardens.get(it), (old game).gardens.get(it))
      }
    }

    if game.gardens[neighbor].plant.in_spring(game.year, game.seed) is some(plant) {
      game.gardens[neighbor].plant = plant
    } else {
      game.gardens.swap_remove(neighbor)
      game.note(:died_away(neighbor))
    }
  }
}

fn ask_for_plants(edit game: Game) {
  claim identical(game, Game { ..old game, wanting_plants: game.wanting_plants })

  for neighbor in game.bare_gardens() {
    if game.wanting_plants.size < most_plant_wishes and not game.wanting_plants.has(neighbor) {
      game.wanting_plants.push(neighbor)
    }
  }
}

fn ask_for_a_pie(edit game: Game, edit rng: Rng) {
  if game.wanting_pies.size >= most_pie_wishes { return }
  is_smiths_turn = game.year >= first_year + smiths_patience and not game.has_ground_spade
  if is_smiths_turn and not game.wanting_pies.has(smith) { return game.wanting_pies.push(smith) }
  hungry = game.gardens.keys().filter(it => not game.keen.has(it) and not game.wanting_pies.has(it))
  game.wanting_pies.push(rng.choice(hungry) else return)
}

fn forget_old_entries(edit game: Game) {
  game.diary.remove_range(0, max(0, game.diary.size - diary_length))
}

// The rest of this file is for the proof. In it, a game is `grown` once its plants have grown or
// died, `judged` after the show, and `tended` once the neighbors have divided their plants.

// This is the game after the growth and the show, and before anyone divides.
spec fn is_halfway(judged: Game, after: Game, before: Game) -> Bool {
  (every home: Home { has_grown_at(home, judged, before, after.year) })
    and judged.year == after.year
    and (every it: Neighbor {
      judged.plants_owed_by(it) - before.plants_owed_by(it)
        == after.rosettes_of(it) - before.rosettes_of(it)
    })
    and any donor: Neighbor { was_tended(after, judged, donor) }
}

// Only a save that's been edited by hand has a plant that was given in a year that's still to come.
spec fn is_dated_ahead(game: Game, owner: Neighbor) -> Bool {
  game.gardens.get(owner) is some(garden) and garden.since > game.year
}

// A plant here has had its own year's growth, and has gone if that killed it. Bare soil stays bare.
spec fn has_grown_at(home: Home, after: Game, before: Game, spring: Int) -> Bool {
  if home is :neighbor(owner) and after.gardens.get(owner) is some(now) {
    was = before.gardens.get(owner) else return false
    if now.giver != was.giver or now.since != was.since { return false }
  }

  match plant_at(before, home) {
    some(plant) => is_a_year_on(plant_at(after, home), plant)
      and identical(plant_at(after, home), plant.in_spring(spring, before.seed))
    none => plant_at(after, home) is none
  }
}

// What each stage of `pass_year` claims adds up to what it claims of the whole year.
proof fn stages_make_a_year(before: Game, grown: Game, judged: Game, after: Game) {
  require every it: Neighbor { has_grown_at(:neighbor(it), grown, before, grown.year) }
  require every it: Bed { has_grown_at(:bed(it), grown, before, grown.year) }
  require grown.year == before.year + 1 and judged.year == grown.year and after.year == grown.year
  require identical(judged.beds, grown.beds) and identical(judged.gardens, grown.gardens)
  require every it: Neighbor {
    judged.plants_owed_by(it) - before.plants_owed_by(it) == Int(wins_rosette(grown, it))
      and after.rosettes_of(it) - before.rosettes_of(it) == Int(wins_rosette(grown, it))
  }

  require any donor: Neighbor { was_tended(after, judged, donor) }
  require after.seed == before.seed

  claim is_halfway(judged, after, before)
  claim every home: Home {
    if plant_at(judged, home) is some(shown) {
      plant_at(after, home) is some(now)
        and (identical(now, shown) or (home is :neighbor(_) and now.age == 0))
    }
  }

  claim every it: Neighbor {
    if not is_dated_ahead(before, it) {
      Int(wins_rosette(grown, it)) + Int(is_set_to_win(after, it)) == Int(is_set_to_win(before, it))
    }
  } by {
    tends_each_garden(it, after, judged)
    promise_is_kept(it, before, grown, after)
  }

  has_grown_everywhere(grown, judged, before, grown.year)
}

proof fn has_grown_everywhere(grown: Game, judged: Game, before: Game, spring: Int) {
  require every it: Neighbor { has_grown_at(:neighbor(it), grown, before, spring) }
  require every it: Bed { has_grown_at(:bed(it), grown, before, spring) }
  require identical(judged.beds, grown.beds) and identical(judged.gardens, grown.gardens)
  claim every home: Home { has_grown_at(home, judged, before, spring) }

  prove every home: Home { has_grown_at(home, grown, before, spring) }
}

// A gift that was set to win has now won or is still set to, and no other has become so.
proof fn promise_is_kept(owner: Neighbor, before: Game, grown: Game, after: Game) {
  require grown.year == before.year + 1 and after.year == grown.year and after.seed == before.seed
  require has_grown_at(:neighbor(owner), grown, before, grown.year)
  require not is_dated_ahead(before, owner)
  require has_tended_garden(owner, after, grown)
  claim Int(wins_rosette(grown, owner)) + Int(is_set_to_win(after, owner))
    == Int(is_set_to_win(before, owner))
}
