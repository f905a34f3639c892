// How the neighbors divide their own plants, and where the pieces go.
import random { Rng }
import ./blade { Stroke }
import ./crown { Crown }
import ./division { Division, are_apart, is_part_of, pieces_are_apart }
import ./game { Game, Garden, middle_bed }
import ./homes { Home, plant_at }
import ./lattice { Point }
import ./plant { Plant }
import ./sprouting { is_viable }
import ./village { Neighbor }
import ./wishes { Appraisal }

// Neighbors won't divide a plant to share it until it weighs this much.
pub const grams_to_share = 2000

const steepest_slant = 600

spec fn is_piece_of(piece: Plant, parent: Plant) -> Bool {
  is_part_of(piece.crown, parent.crown)
    and piece.age == 0
    and piece.generation == parent.generation + 1
}

// Where this neighbor's spare piece would go: to you if your beds are bare, or else to a friend.
spec fn home_for_spare(game: Game, neighbor: Neighbor) -> Home {
  if game.beds.is_empty() { return :bed(1) }
  if game.plants_owed_by(neighbor) == 0 { return :compost }
  if nearest_bare_garden(game, neighbor) is some(friend) { :neighbor(friend) } else { :compost }
}

// You gave it this spring or last, and it hasn't been divided.
spec fn is_still_to_be_judged(garden: Garden, year: Int) -> Bool {
  garden.giver is none and 0 <= year - garden.since <= 1 and garden.plant.age == year - garden.since
}

spec fn is_due(garden: Garden, spares_home: Home, year: Int) -> Bool {
  not is_still_to_be_judged(garden, year)
    and garden.plant.crown.grams() >= if spares_home is :compost { 3000 } else { 2000 }
}

// All that the neighbors may do in one spring. If you're brought a piece, it's from `donor`.
pub spec fn was_tended(after: Game, before: Game, donor: Neighbor) -> Bool {
  (every bed, plant in before.beds { identical(after.beds.get(bed), some(plant)) })
    and (every owner, garden in before.gardens {
      after.gardens.get(owner) is some(now) and is_what_they_keep(now, garden, before.year)
    })
    and are_gifts_accounted_for(after, before, donor)
    and are_debts_repaid(after, before)
}

// Whoever passes a plant on owed one, and now owes one fewer. Nobody else's debts change.
spec fn are_debts_repaid(after: Game, before: Game) -> Bool {
  every giver: Neighbor {
    after.plants_owed_by(giver) + Int(has_passed_on(giver, after, before))
      == before.plants_owed_by(giver)
  }
}

spec fn has_passed_on(giver: Neighbor, after: Game, before: Game) -> Bool {
  any to: Neighbor { new_giver(to, after, before) == giver }
}

spec fn new_giver(to: Neighbor, after: Game, before: Game) -> Neighbor? {
  if before.gardens.has(to) { none } else { after.gardens.get(to)?.giver }
}

// A neighbor keeps all of a gift that's still to be judged. Of any other plant, they keep a piece
// or else all of it, and a crowded one is only left whole if their cuts would have left nothing to
// sprout.
spec fn is_what_they_keep(now: Garden, garden: Garden, year: Int) -> Bool {
  (kept, parent) = (now.plant, garden.plant)
  if now.giver != garden.giver or now.since != garden.since { return false }
  if is_still_to_be_judged(garden, year) { return identical(kept, parent) }
  is_piece_of(kept, parent)
    or (identical(kept, parent) and (parent.crown.grams() < 3000 or could_be_ruined(parent.crown)))
}

spec fn could_be_ruined(crown: Crown) -> Bool {
  any slant in -steepest_slant..=steepest_slant {
    every piece in quartered(crown, slant).pieces { not is_viable(piece.crown) }
  }
}

// Each new plant is a neighbor's spare piece, and no two are from the same neighbor. So no root or
// bud is in two places.
spec fn are_gifts_accounted_for(after: Game, before: Game, donor: Neighbor) -> Bool {
  (every home: Home {
    if is_newly_planted(home, after, before) {
      giver_to(home, after, donor) is some(giver) and is_spare_from(giver, home, after, before)
    }
  })
    and every a: Home {
      every b: Home {
        if a != b and is_newly_planted(a, after, before) and is_newly_planted(b, after, before) {
          giver_to(a, after, donor) != giver_to(b, after, donor)
        }
      }
    }
}

spec fn is_newly_planted(home: Home, after: Game, before: Game) -> Bool {
  plant_at(before, home) is none and plant_at(after, home) is not none
}

spec fn giver_to(home: Home, game: Game, donor: Neighbor) -> Neighbor? {
  if home is :neighbor(owner) { game.gardens.get(owner)?.giver } else { donor }
}

// What grows here and what the giver has kept are separate pieces of the plant that the giver had.
spec fn is_spare_from(giver: Neighbor, home: Home, after: Game, before: Game) -> Bool {
  before.gardens.get(giver) is some(had)
    and after.gardens.get(giver) is some(has)
    and plant_at(after, home) is some(spare)
    and is_piece_of(has.plant, had.plant)
    and is_piece_of(spare, had.plant)
    and are_apart(has.plant.crown, spare.crown)
}

// What `was_tended` means for one garden. A plant that's new there isn't from you.
pub spec fn has_tended_garden(owner: Neighbor, after: Game, before: Game) -> Bool {
  match before.gardens.get(owner) {
    some(garden) =>
      after.gardens.get(owner) is some(now) and is_what_they_keep(now, garden, before.year)
    none => not after.gardens.has(owner) or after.gardens[owner].giver is not none
  }
}

pub proof fn tends_each_garden(owner: Neighbor, after: Game, before: Game) {
  require any donor: Neighbor { was_tended(after, before, donor) }
  claim has_tended_garden(owner, after, before)

  prove is_newly_planted(:neighbor(owner), after, before)
    == (after.gardens.has(owner) and not before.gardens.has(owner))
}

// Only the plants and the debts have any bearing on it.
pub proof fn stays_tended(later: Game, after: Game, before: Game, donor: Neighbor) {
  require was_tended(after, before, donor)
  require identical(later.beds, after.beds) and identical(later.gardens, after.gardens)
  require identical(later.keen, after.keen) and identical(later.proud, after.proud)
  claim was_tended(later, before, donor)

  prove every giver: Neighbor {
    has_passed_on(giver, later, before) == has_passed_on(giver, after, before)
  }

  prove every home: Home { identical(plant_at(later, home), plant_at(after, home)) }
}

// Each neighbor who already has a plant takes one turn at `tend`. The rest of this is its proof.
pub fn tend_gardens(edit game: Game, edit rng: Rng) {
  claim any donor: Neighbor { was_tended(game, old game, donor) }
  claim identical(game.rosettes, old game.rosettes)
  claim game.keeps_score_since(old game)

  spec var donor = Neighbor.okafor
  owners = game.gardens.keys()
  for at, neighbor in owners {
    invariant every bed, plant in (old game).beds { identical(game.beds.get(bed), some(plant)) }
    invariant every owner, garden in (old game).gardens {
      game.gardens.get(owner) is some(now)
        and if owners[..at].has(owner) {
          is_what_they_keep(now, garden, game.year)
        } else {
          identical(now, garden)
        }
    }

    invariant are_gifts_accounted_for(game, old game, donor)
    invariant are_debts_repaid(game, old game)
    invariant every giver: Neighbor {
      owners[..at].has(giver) or not has_passed_on(giver, game, old game)
    }

    spec earlier_donor = donor
    spec donor = if game.beds.is_empty() { neighbor } else { donor }
    spec earlier = game
    prove not owners[..at].has(neighbor)
    prove identical(game.gardens.get(neighbor), (old game).gardens.get(neighbor))
    tend(edit game, neighbor, edit rng)

    // Any gift that's just been made is from this neighbor, and the earlier ones still stand.
    prove every home: Home {
      if is_newly_planted(home, game, earlier) {
        giver_to(home, game, donor) == neighbor and is_spare_from(neighbor, home, game, old game)
      }
    }

    prove every home: Home {
      if is_newly_planted(home, earlier, old game) {
        giver_to(home, game, donor) == giver_to(home, earlier, earlier_donor)
          and identical(plant_at(game, home), plant_at(earlier, home))
      }
    }

    prove every home: Home {
      if is_newly_planted(home, earlier, old game) {
        giver_to(home, game, donor) is some(giver)
          and giver != neighbor
          and is_spare_from(giver, home, game, old game)
      }
    }

    proof debts_add_up(old game, earlier, game, neighbor)
  }
}

// A neighbor's one turn of the spring can be added to the turns that came before it.
proof fn debts_add_up(start: Game, earlier: Game, after: Game, neighbor: Neighbor) {
  require are_debts_repaid(earlier, start) and are_debts_repaid(after, earlier)
  require every owner, _ in start.gardens { earlier.gardens.has(owner) }
  require every owner, garden in earlier.gardens {
    after.gardens.get(owner) is some(now) and now.giver == garden.giver
  }

  require not has_passed_on(neighbor, earlier, start)
  require every owner, garden in after.gardens {
    earlier.gardens.has(owner) or garden.giver == neighbor
  }

  claim are_debts_repaid(after, start)
  claim every giver: Neighbor {
    giver == neighbor or has_passed_on(giver, after, start) == has_passed_on(giver, earlier, start)
  }

  prove every to: Neighbor {
    new_giver(to, after, start)
      == if earlier.gardens.has(to) {
        new_giver(to, earlier, start)
      } else {
        new_giver(to, after, earlier)
      }
  }

  prove every giver: Neighbor {
    has_passed_on(giver, after, start)
      == (has_passed_on(giver, earlier, start) or has_passed_on(giver, after, earlier))
  }
}

// Neighbors divide their own plants when they're crowded, or sooner if there's a reason to share.
fn tend(edit game: Game, neighbor: Neighbor, edit rng: Rng) {
  require game.gardens.has(neighbor)
  spec garden = (old game).gardens[neighbor]
  spec parent = garden.plant
  spec spares_home = home_for_spare(old game, neighbor)
  claim if not is_due(garden, spares_home, game.year) { identical(game, old game) }

  // The best piece stays, the next best is the spare, and the rest are composted. If none would
  // sprout, the plant is left whole.
  claim if is_due(garden, spares_home, game.year) {
    any slant in -steepest_slant..=steepest_slant {
      pieces = best_first(quartered(parent.crown, slant), parent.generation + 1)
      identical(plant_at(game, :neighbor(neighbor)), some(pieces.first() else parent))
        and (spares_home is :compost or identical(plant_at(game, spares_home), pieces.get(1)))
    }
  }

  claim game.gardens.get(neighbor) is some(now) and is_what_they_keep(now, garden, game.year)
  claim game.keeps_score_since(old game) and are_debts_repaid(game, old game)

  // No other plant is touched, and a new one shares no root or bud with the piece that's kept.
  claim every bed, plant in (old game).beds { identical(game.beds.get(bed), some(plant)) }
  claim every owner, theirs in (old game).gardens {
    owner == neighbor or identical(game.gardens.get(owner), some(theirs))
  }

  claim every owner, theirs in game.gardens {
    (old game).gardens.has(owner) or theirs.giver == neighbor
  }

  claim every home: Home {
    if is_newly_planted(home, game, old game) {
      home == spares_home
        and giver_to(home, game, neighbor) == neighbor
        and is_spare_from(neighbor, home, game, old game)
    }
  }

  if game.gardens[neighbor].awaits_show(game.year) { return }
  plant = game.gardens[neighbor].plant
  destination = where_spare_goes(game, neighbor)
  is_ready_to_share = destination is not :compost and plant.crown.grams() >= grams_to_share
  if not plant.is_crowded() and not is_ready_to_share { return }

  slant = rng.between(-steepest_slant, steepest_slant)
  pieces = best_first(quartered(plant.crown, slant), plant.generation + 1)
  game.gardens[neighbor].plant = pieces.first() else return
  spare = pieces.get(1) else return
  match destination {
    :bed(bed) => {
      game.beds[bed] = spare
      game.note(:gave_back(neighbor))
    }
    :neighbor(friend) => {
      game.give(spare, friend, giver: neighbor)
      game.cross_off_plant(neighbor)
    }
    :compost => {}
  }
}

// Your bare beds come before a plant that's owed. The claims go by `home_for_spare`, which is kept
// apart from this so that one slip can't change both.
fn where_spare_goes(game: Game, neighbor: Neighbor) -> Home {
  if game.beds.is_empty() {
    :bed(middle_bed)
  } else if game.plants_owed_by(neighbor) > 0
      and nearest_bare_garden(game, neighbor) is some(friend) {
    :neighbor(friend)
  } else {
    :compost
  }
}

fn nearest_bare_garden(game: Game, from: Neighbor) -> Neighbor? {
  claim match result {
    some(nearest) => not game.gardens.has(nearest)
    none => every other: Neighbor { game.gardens.has(other) }
  }

  game.bare_gardens().sorted_by(other => other.place().squared_distance_to(from.place())).first()
}

// A neighbor makes two crossing cuts, with the same spade as yours and less care.
fn quartered(crown: Crown, slant: Int) -> Division {
  claim identical(result.whole.value, crown) and result.crumbs.is_empty()

  middle = crown.middle()
  var division = Division(crown)
  for reach in [Point { x: 600, y: slant }, Point { x: -slant, y: 600 }] {
    division =
      division.after(Stroke { from: middle.minus(reach), to: middle.plus(reach) }) else continue
  }

  division
}

// The pieces that will sprout, as plants.
fn best_first(division: Division, generation: Size) -> List<Plant> {
  claim every piece in division.pieces {
    if is_viable(piece.crown) {
      any plant in result { identical(plant.crown, piece.crown) }
    }
  }

  claim every plant in result {
    (any piece in division.pieces { identical(plant.crown, piece.crown) })
      and plant.age == 0
      and plant.generation == generation
  }

  claim every i, a in result {
    every j, b in result { i == j or are_apart(a.crown, b.crown) }
  }

  proof pieces_are_apart(division)
  var ranked = List<(Int, Plant)>()
  for at, piece in division.pieces {
    invariant every done in division.pieces[..at] {
      if is_viable(done.crown) {
        any it in ranked { identical(it.1.crown, done.crown) }
      }
    }

    invariant every it in ranked {
      (any done in division.pieces[..at] { identical(it.1.crown, done.crown) })
        and it.1.age == 0
        and it.1.generation == generation
    }

    invariant every i, a in ranked {
      every j, b in ranked { i == j or are_apart(a.1.crown, b.1.crown) }
    }

    plant = Plant.from_piece(piece.crown, generation) else continue
    ranked.push((Appraisal.of(piece.crown).promise(), plant))
  }

  ranked.sorted_by(it => -it.0).map(it => it.1)
}
