// What one year in the ground does to a crown.
import random { Rng }
import ./crown { Age, Crown, Tissue }
import ./lattice { Point, Spot, patch_around }
import ./sprouting { fed_buds }

pub const crowded_grams = 3000

// A bed has no room for more than this.
const fullest_grams = 4600

const cells_per_knob = 16

// Buds keep this far apart, so that there's room for a spade between any two.
const bud_spacing = 66.0

pub fn is_crowded(crown: Crown) -> Bool { crown.grams() >= crowded_grams }

// A crown keeps all of its shape, and rot never heals.
pub spec fn grew_from(after: Crown, before: Crown) -> Bool {
  every spot, tissue in before.cells {
    after.cells.has(spot) and if tissue is :rot { after.cells.get(spot) is some(:rot) }
  }
}

pub fn grown(before: Crown, edit rng: Rng) -> Crown {
  claim grew_from(result, before)

  var crown = copy before
  for spot in before.spots() {
    crown.set_cell(
      spot,
      if catches_rot(before, spot, edit rng) { :rot } else { aged(before.cells[spot]) },
    )
  }

  for spot in new_root(before, edit rng) {
    invariant grew_from(crown, before)

    if not crown.cells.has(spot) { crown.set_cell(spot, :root(0)) }
  }

  start_rot(edit crown, edit rng)
  renew_buds(edit crown, edit rng)
  crown
}

fn aged(tissue: Tissue) -> Tissue {
  :root(age) = tissue else return tissue
  :root(Age.of(age + 1) else return :wood)
}

fn catches_rot(crown: Crown, spot: Spot, edit rng: Rng) -> Bool {
  rotten = spot.neighbors().count(next => crown.cells.get(next) is some(:rot))
  risk = if crown.cells[spot] is :wood { 0.3 } else { 0.2 }
  rotten > 0 and rng.chance(risk * F64(rotten))
}

// Rot can get into any crown, but it's far likelier in one that's crowded.
fn start_rot(edit crown: Crown, edit rng: Rng) {
  claim grew_from(crown, old crown)

  if not rng.chance(if is_crowded(crown) { 0.9 } else { 0.4 }) { return }
  start = rng.choice(crown.spots()) else return
  crown.set_cell(start, :rot)
  for spot in start.neighbors() {
    if crown.cells.has(spot) and rng.chance(0.6) { crown.set_cell(spot, :rot) }
  }
}

// New root swells out in knobs, one beside each of a few buds, from the root that feeds them.
fn new_root(crown: Crown, edit rng: Rng) -> List<Spot> {
  var buds = fed_buds(crown)
  if buds.is_empty() { return [] }
  rng.shuffle(edit buds)
  middle = crown.middle()
  var added = Set<Spot>()
  for turn in 0..yearly_knobs(crown, buds.size) {
    bud = buds[turn % buds.size]
    outward = bud.center().minus(middle)
    aim = bud.center().plus(Point {
      x: outward.x / 5 + rng.between(-45, 45),
      y: outward.y / 5 + rng.between(-45, 45),
    })

    add_knob(edit added, crown, bud, aim)
  }

  added.into_list()
}

fn yearly_knobs(crown: Crown, buds: Int) -> Int {
  if crown.grams() >= fullest_grams { return 0 }
  if is_crowded(crown) { 2 } else { min(2 + buds, 5) }
}

// Fills in the free spots around the place on the bud's own root that's nearest to `aim`.
fn add_knob(edit added: Set<Spot>, crown: Crown, bud: Spot, aim: Point) {
  require crown.is_healthy_at(bud)

  root = patch_around(bud, crown.healthy_spots().union(added))
  var edge = Set.of(root.flat_map(spot => free_around(spot, crown, added)))
  heart = nearest(edge, aim)?.center() else return
  for _ in 0..cells_per_knob {
    spot = nearest(edge, heart) else return
    edge.swap_remove(spot)
    added.add(spot)
    edge.extend(free_around(spot, crown, added))
  }
}

fn free_around(spot: Spot, crown: Crown, added: Set<Spot>) -> List<Spot> {
  spot.neighbors().filter(next => not added.has(next) and not crown.cells.has(next))
}

fn nearest(spots: Set<Spot>, point: Point) -> Spot? {
  spots.keys().min_by(spot => spot.center().squared_distance_to(point))
}

// Last year's dead buds drop off, buds that have lost their root die, and young root makes more.
fn renew_buds(edit crown: Crown, edit rng: Rng) {
  claim identical(crown.cells, old crown.cells)

  for spot, bud in copy crown.buds {
    if bud is :dead {
      crown.remove_bud(spot)
    } else if not crown.is_healthy_at(spot) {
      crown.set_bud(spot, :dead)
    }
  }

  var young = crown.spots().filter(spot => crown.cells[spot] is :root(0..=1))
  rng.shuffle(edit young)
  var wanted = 1 + Int(rng.chance(0.6))
  for spot in young {
    if wanted > 0 and has_room_for_bud(crown, spot) {
      crown.set_bud(spot, :living)
      wanted -= 1
    }
  }
}

fn has_room_for_bud(crown: Crown, spot: Spot) -> Bool {
  spot.neighbors().all(next => crown.is_healthy_at(next))
    and crown.buds.all((other, _) => other.center().distance_to(spot.center()) >= bud_spacing)
}
