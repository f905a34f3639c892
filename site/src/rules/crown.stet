// A crown, or a piece of one: the mass beneath the stalks, with the buds that sit on it.
import ./lattice { Point, Spot, comes_before, in_reading_order }

pub const grams_per_cell = 10

// Root turns to wood once it's older than this.
pub const oldest_root = 5

pub type Age = Int where 0 <= it <= oldest_root
pub type Tissue = root(Age) | wood | rot
pub type Bud = living | dead

pub type Crown { pub readonly cells: Map<Spot, Tissue>, pub readonly buds: Map<Spot, Bud> }
  // No bud floats free of its crown.
  claim every spot, _ in @buds { @cells.has(spot) }

pub fn Crown.new() -> Crown { Crown { cells: Map(), buds: Map() } }

pub fn Crown.set_cell(edit self, spot: Spot, tissue: Tissue) { @cells[spot] = tissue }

pub fn Crown.set_bud(edit self, spot: Spot, bud: Bud) {
  require @cells.has(spot)

  @buds[spot] = bud
}

pub fn Crown.remove_bud(edit self, spot: Spot) { @buds.swap_remove(spot) }

pub fn Crown.spots(self) -> List<Spot> {
  claim every spot: Spot { result.has(spot) == @cells.has(spot) }
  claim every later in 0..result.size {
    every earlier in 0..later { comes_before(result[earlier], result[later]) }
  }

  in_reading_order(@cells.keys())
}

pub fn Crown.grams(self) -> Int { @cells.size * grams_per_cell }

pub fn Crown.rot_grams(self) -> Int { @cells.count((_, tissue) => tissue is :rot) * grams_per_cell }

pub fn Crown.wood_grams(self) -> Int {
  @cells.count((_, tissue) => tissue is :wood) * grams_per_cell
}

pub fn Crown.living_buds(self) -> Int { @buds.count((_, bud) => bud is :living) }

pub fn Crown.is_healthy_at(self, spot: Spot) -> Bool { @cells.get(spot) is some(:root(_)) }

pub fn Crown.healthy_spots(self) -> Set<Spot> {
  claim every spot: Spot { result.has(spot) == @is_healthy_at(spot) }

  var spots = Set<Spot>()
  for spot, tissue in @cells {
    if tissue is :root(_) { spots.add(spot) }
  }

  spots
}

// The part that's on the chosen spots, and the rest.
pub fn Crown.split(self, chosen: Set<Spot>) -> (Crown, Crown) {
  claim result.0.cells.size + result.1.cells.size == @cells.size
  claim every spot: Spot {
    (has_it, lacks_it) = if chosen.has(spot) { (result.0, result.1) } else { (result.1, result.0) }
    has_it.cells.get(spot) == @cells.get(spot)
      and has_it.buds.get(spot) == @buds.get(spot)
      and not lacks_it.cells.has(spot)
  }

  inside = Crown {
    cells: @cells.filter((spot, _) => chosen.has(spot)),
    buds: @buds.filter((spot, _) => chosen.has(spot)),
  }

  outside = Crown {
    cells: @cells.filter((spot, _) => not chosen.has(spot)),
    buds: @buds.filter((spot, _) => not chosen.has(spot)),
  }

  (inside, outside)
}

// The point that it would balance on.
pub fn Crown.middle(self) -> Point {
  var total = Point { x: 0, y: 0 }
  for spot, _ in @cells { total = total.plus(spot.center()) }
  count = max(@cells.size, 1)
  Point { x: total.x.floor_div(count), y: total.y.floor_div(count) }
}
