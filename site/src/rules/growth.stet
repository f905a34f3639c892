// What one year in the ground does to a crown.
import random { Rng }
import ./crown { Age, Crown, Tissue }
import ./lattice { Spot, patch_around }
import ./sprouting { fed_buds }

pub const crowded_grams = 3000

// A bed has no room for more than this.
const fullest_grams = 4600

// Buds keep this far apart, so that there's room for a spade between any two.
const bud_spacing = 62.0

pub fn is_crowded(crown: Crown) -> Bool { crown.grams() >= crowded_grams }

// A crown keeps all of its shape, and rot never heals.
pub spec fn grew_from(after: Crown, before: Crown) -> Bool {
  every spot, tissue in before.cells {
    after.cells.has(spot) and if tissue is :rot { after.cells.get(spot) is some(:rot) }
  }
}

pub fn grown(before: Crown, edit rng: Rng) -> Crown {
  claim grew_from(result, before)

  var crown = copy before
  for spot in before.spots() {
    invariant grew_from(crown, before)

    crown.set_cell(
      spot,
      if catches_rot(before, spot, edit rng) { :rot } else { aged(before.cells[spot]) },
    )
  }

  for spot in new_root(before, edit rng) {
    invariant grew_from(crown, before)

    if not crown.cells.has(spot) { crown.set_cell(spot, :root(0)) }
  }

  start_rot(edit crown, edit rng)
  renew_buds(edit crown, edit rng)
  crown
}

fn aged(tissue: Tissue) -> Tissue {
  :root(age) = tissue else return tissue
  :root(Age.of(age + 1) else return :wood)
}

fn catches_rot(crown: Crown, spot: Spot, edit rng: Rng) -> Bool {
  rotten = spot.neighbors().count(next => crown.cells.get(next) is some(:rot))
  risk = if crown.cells[spot] is :wood { 0.3 } else { 0.2 }
  rotten > 0 and rng.chance(risk * F64(rotten))
}

// Rot can get into any crown, but it's far likelier in one that's crowded.
fn start_rot(edit crown: Crown, edit rng: Rng) {
  claim grew_from(crown, old crown)

  if not rng.chance(if is_crowded(crown) { 0.9 } else { 0.15 }) { return }
  start = rng.choice(crown.spots()) else return
  crown.set_cell(start, :rot)
  for spot in start.neighbors() {
    invariant grew_from(crown, old crown)

    if crown.cells.has(spot) and rng.chance(0.6) { crown.set_cell(spot, :rot) }
  }
}

// New root is laid down in thin layers on the root that feeds a bud. It's thickest near the buds,
// which is what makes a crown lumpy.
fn new_root(crown: Crown, edit rng: Rng) -> List<Spot> {
  buds = fed_buds(crown)
  healthy = crown.healthy_spots()
  var growing = Set<Spot>(), added = List<Spot>()
  for bud in buds {
    if healthy.has(bud) and not growing.has(bud) { growing.extend(patch_around(bud, healthy)) }
  }

  vigors = buds.map(bud => (bud, rng.float() * 45.0))
  layers = 4
  for _ in 0..layers {
    var edge = edge_of(growing, crown).map(spot => (spot, appeal(spot, growing, vigors, edit rng)))
    edge.sort_with((a, b) => a.1 > b.1)
    for (spot, _) in edge[..min(edge.size, yearly_cells(crown, buds.size) / layers)] {
      growing.add(spot)
      added.push(spot)
    }
  }

  added
}

fn yearly_cells(crown: Crown, buds: Int) -> Int {
  if crown.grams() >= fullest_grams { return 0 }
  if is_crowded(crown) { 32 } else { min(32 + 12 * buds, 88) }
}

fn edge_of(growing: Set<Spot>, crown: Crown) -> List<Spot> {
  var edge = Set<Spot>()
  for spot in growing {
    for next in spot.neighbors() {
      if not growing.has(next) and not crown.cells.has(next) { edge.add(next) }
    }
  }

  edge.into_list()
}

// Root would sooner fill a hollow than stick out, and would sooner be near a vigorous bud.
fn appeal(spot: Spot, growing: Set<Spot>, vigors: [(Spot, F64)], edit rng: Rng) -> F64 {
  pull =
    vigors.map(((bud, vigor)) => vigor - bud.center().distance_to(spot.center())).max() else 0.0
  shelter = spot.neighbors().count(next => growing.has(next))
  pull + 17.0 * F64(shelter) + 10.0 * rng.float()
}

// Last year's dead buds drop off, buds that have lost their root die, and young root makes more.
fn renew_buds(edit crown: Crown, edit rng: Rng) {
  claim identical(crown.cells, old crown.cells)

  for spot, bud in copy crown.buds {
    if bud is :dead {
      crown.remove_bud(spot)
    } else if not crown.is_healthy_at(spot) {
      crown.set_bud(spot, :dead)
    }
  }

  var young = crown.spots().filter(spot => crown.cells[spot] is :root(0..=1))
  rng.shuffle(edit young)
  var wanted = rng.between(1, 2) + Int(crown.grams() > 1500)
  for spot in young {
    if wanted > 0 and has_room_for_bud(crown, spot) {
      crown.set_bud(spot, :living)
      wanted -= 1
    }
  }
}

fn has_room_for_bud(crown: Crown, spot: Spot) -> Bool {
  spot.neighbors().all(next => crown.is_healthy_at(next))
    and crown.buds.all((other, _) => other.center().distance_to(spot.center()) >= bud_spacing)
}
