// What one year in the ground does to a crown.
import random { Rng }
import ./crown { Age, Bud, Crown, Tissue, oldest_root }
import ./lattice { Point, Spot, patch_around, touches }
import ./sprouting { fed_buds }

pub const crowded_grams = 3000

// A bed has no room for more than this.
const fullest_grams = 4600

const cells_per_knob = 16

// Buds keep this far apart, so that there's room for a spade between any two.
const bud_spacing = 66.0

pub fn is_crowded(crown: Crown) -> Bool { crown.grams() >= crowded_grams }

// All that a year may do to a crown.
pub spec fn grew_from(after: Crown, before: Crown) -> Bool {
  has_aged(after, before) and is_new_root_joined(after, before) and are_buds_renewed(after, before)
}

// Every cell is still there, and has rotted or is a year older.
spec fn has_aged(after: Crown, before: Crown) -> Bool {
  every spot, was in before.cells { after.cells.get(spot) is some(now) and may_become(was, now) }
}

// Rot never heals, and wood never turns back into root.
spec fn may_become(was: Tissue, now: Tissue) -> Bool {
  match now {
    :root(age) => was is :root(earlier) and age == earlier + 1
    :wood => was is :wood or was == :root(oldest_root)
    :rot => true
  }
}

// Each new cell is this year's root, unless rot has got it already, and grew out of healthy root.
spec fn is_new_root_joined(after: Crown, before: Crown) -> Bool {
  any added: List<Spot> {
    grows_out_of(added, before) and has_gained(after, before, added)
  }
}

spec fn has_gained(after: Crown, before: Crown, added: [Spot]) -> Bool {
  (every spot in added { after.cells.get(spot) is some(:root(0) | :rot) })
    and every spot, _ in after.cells { before.cells.has(spot) or added.has(spot) }
}

// Each of these spots was free, and touches the crown's healthy root or an earlier one of them.
spec fn grows_out_of(added: [Spot], crown: Crown) -> Bool {
  every i, spot in added {
    not crown.cells.has(spot) and borders(spot, crown, added[..i])
  }
}

spec fn borders(spot: Spot, crown: Crown, added: [Spot]) -> Bool {
  any other: Spot {
    touches(other, spot) and (crown.is_healthy_at(other) or added.has(other))
  }
}

// A living bud lives on just if its root is still healthy, and otherwise shows dead for one year.
// Any other bud is a new one, on young root.
spec fn are_buds_renewed(after: Crown, before: Crown) -> Bool {
  every spot: Spot {
    if before.buds.get(spot) is some(:living) {
      after.buds.get(spot) == if after.is_healthy_at(spot) { Bud.living } else { Bud.dead }
    } else if after.buds.get(spot) is some(bud) {
      bud is :living and after.cells.get(spot) is some(:root(0..=1))
    }
  }
}

pub fn grown(before: Crown, edit rng: Rng) -> Crown {
  claim grew_from(result, before)

  // No bud is left living on wood or rot.
  claim every spot, bud in result.buds { bud is :dead or result.is_healthy_at(spot) }

  var crown = a_year_older(before, edit rng)
  added = new_root(before, edit rng)
  for at, spot in added {
    invariant has_aged(crown, before) and has_gained(crown, before, added[..at])

    crown.set_cell(spot, :root(0))
  }

  start_rot(edit crown, edit rng)
  prove has_aged(crown, before)
  renew_buds(edit crown, edit rng)
  prove has_gained(crown, before, added)
  crown
}

// The same, in a form that a claim can call.
pub fn grown_with(before: Crown, luck: Rng) -> Crown {
  var rng = copy luck
  grown(before, edit rng)
}

fn a_year_older(before: Crown, edit rng: Rng) -> Crown {
  claim has_aged(result, before) and identical(result.buds, before.buds)
  claim every spot, _ in result.cells { before.cells.has(spot) }

  var crown = copy before
  spots = before.spots()
  for at, spot in spots {
    invariant every it in spots[..at] { may_become(before.cells[it], crown.cells[it]) }

    crown.set_cell(
      spot,
      if catches_rot(before, spot, edit rng) { :rot } else { aged(before.cells[spot]) },
    )
  }

  crown
}

fn aged(tissue: Tissue) -> Tissue {
  :root(age) = tissue else return tissue
  :root(Age.of(age + 1) else return :wood)
}

fn catches_rot(crown: Crown, spot: Spot, edit rng: Rng) -> Bool {
  rotten = spot.neighbors().count(next => crown.cells.get(next) is some(:rot))
  risk = if crown.cells[spot] is :wood { 0.3 } else { 0.2 }
  rotten > 0 and rng.chance(risk * F64(rotten))
}

// Rot can get into any crown, but it's far likelier in one that's crowded.
fn start_rot(edit crown: Crown, edit rng: Rng) {
  claim identical(crown.buds, old crown.buds)
  claim every spot: Spot {
    crown.cells.get(spot) == (old crown).cells.get(spot)
      or ((old crown).cells.has(spot) and crown.cells.get(spot) is some(:rot))
  }

  if not rng.chance(if is_crowded(crown) { 0.9 } else { 0.4 }) { return }
  start = rng.choice(crown.spots()) else return
  crown.set_cell(start, :rot)
  for spot in start.neighbors() {
    if crown.cells.has(spot) and rng.chance(0.6) { crown.set_cell(spot, :rot) }
  }
}

// New root swells out in knobs, one beside each of a few buds, from the root that feeds them.
fn new_root(crown: Crown, edit rng: Rng) -> List<Spot> {
  claim grows_out_of(result, crown)

  var buds = fed_buds(crown)
  if buds.is_empty() { return [] }
  rng.shuffle(edit buds)
  middle = crown.middle()
  var added = Set<Spot>()
  for turn in 0..yearly_knobs(crown, buds.size) {
    bud = buds[turn % buds.size]
    outward = bud.center().minus(middle)
    aim = bud.center().plus(Point {
      x: outward.x / 5 + rng.between(-45, 45),
      y: outward.y / 5 + rng.between(-45, 45),
    })

    add_knob(edit added, crown, bud, aim)
  }

  added.into_list()
}

fn yearly_knobs(crown: Crown, buds: Int) -> Int {
  if crown.grams() >= fullest_grams { return 0 }
  if is_crowded(crown) { 2 } else { min(2 + buds, 5) }
}

// Fills in the free spots around the place on the bud's own root that's nearest to `aim`.
fn add_knob(edit added: Set<Spot>, crown: Crown, bud: Spot, aim: Point) {
  require crown.is_healthy_at(bud)
  proved require grows_out_of(added.keys(), crown)
  claim grows_out_of(added.keys(), crown)

  root = patch_around(bud, crown.healthy_spots().union(added))
  var edge = Set<Spot>()
  for spot in root {
    invariant every it in edge { not crown.cells.has(it) and borders(it, crown, added.keys()) }

    // All round the bud's root is fit to grow into.
    prove crown.is_healthy_at(spot) or added.keys().has(spot)
    prove every it: Spot {
      if touches(spot, it) { borders(it, crown, added.keys()) }
    }

    edge.extend(free_around(spot, crown, added))
  }

  heart = nearest(edge, aim)?.center() else return
  for _ in 0..cells_per_knob {
    invariant grows_out_of(added.keys(), crown)
    invariant every it in edge { not crown.cells.has(it) and borders(it, crown, added.keys()) }

    spot = nearest(edge, heart) else return
    edge.swap_remove(spot)
    spec earlier = added
    added.add(spot)
    prove every it: Spot {
      added.keys().has(it) == (earlier.keys().has(it) or it == spot)
    }

    prove every it in edge { borders(it, crown, added.keys()) } by {
      still_borders(it, crown, earlier.keys(), added.keys())
    }

    prove every it: Spot {
      if touches(spot, it) { borders(it, crown, added.keys()) }
    }

    edge.extend(free_around(spot, crown, added))
  }
}

proof fn still_borders(spot: Spot, crown: Crown, fewer: [Spot], more: [Spot]) {
  require borders(spot, crown, fewer) and every it in fewer { more.has(it) }
  claim borders(spot, crown, more)
}

fn free_around(spot: Spot, crown: Crown, added: Set<Spot>) -> List<Spot> {
  claim every next in result { touches(spot, next) and not crown.cells.has(next) }

  spot.neighbors().filter(next => not added.has(next) and not crown.cells.has(next))
}

fn nearest(spots: Set<Spot>, point: Point) -> Spot? {
  spots.keys().min_by(spot => spot.center().squared_distance_to(point))
}

// Last year's dead buds drop off, buds that have lost their root die, and young root makes more.
fn renew_buds(edit crown: Crown, edit rng: Rng) {
  claim identical(crown.cells, old crown.cells)
  claim are_buds_renewed(crown, old crown)

  last_years = copy crown.buds
  for spot, bud in last_years {
    invariant every it: Spot {
      was = last_years.get(it)
      crown.buds.get(it)
        == if _rest.has(it) {
          was
        } else if was is not some(:living) {
          none
        } else if crown.is_healthy_at(it) {
          was
        } else {
          some(Bud.dead)
        }
    }

    if bud is :dead {
      crown.remove_bud(spot)
    } else if not crown.is_healthy_at(spot) {
      crown.set_bud(spot, :dead)
    }
  }

  var young = crown.spots().filter(spot => crown.cells[spot] is :root(0..=1))
  rng.shuffle(edit young)
  var wanted = 1 + Int(rng.chance(0.6))
  for spot in young {
    invariant are_buds_renewed(crown, old crown)

    if wanted > 0 and has_room_for_bud(crown, spot) {
      crown.set_bud(spot, :living)
      wanted -= 1
    }
  }
}

fn has_room_for_bud(crown: Crown, spot: Spot) -> Bool {
  spot.neighbors().all(next => crown.is_healthy_at(next))
    and crown.buds.all((other, _) => other.center().distance_to(spot.center()) >= bud_spacing)
}
