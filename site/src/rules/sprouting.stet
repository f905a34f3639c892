// A piece sprouts only with a living bud and enough connected healthy root.
import ./crown { Crown, grams_per_cell }
import ./lattice { Spot, in_reading_order, is_complete, is_connected, patch_around }

pub const grams_to_sprout = 300

// The rule itself: these spots are one unbroken run of healthy root, which is heavy enough and
// starts under a living bud.
pub spec fn feeds(crown: Crown, bud: Spot, roots: [Spot]) -> Bool {
  crown.buds.get(bud) is some(:living)
    and roots.size * grams_per_cell >= grams_to_sprout
    and roots[0] == bud
    and is_connected(roots)
    and every spot in roots { crown.is_healthy_at(spot) }
}

pub spec fn is_viable(crown: Crown) -> Bool {
  any bud, _ in crown.buds {
    any roots: List<Spot> { feeds(crown, bud, roots) }
  }
}

pub fn can_sprout(crown: Crown) -> Bool {
  claim result == is_viable(crown)

  // Nobody is ever handed a piece that's blind, or too small to live.
  claim if result { crown.living_buds() > 0 and crown.grams() >= 300 }

  for bud, _ in crown.buds {
    if is_fed(crown, bud) { return true }
  }

  false
}

// Whether there's a living bud here, with enough root behind it to grow.
pub fn is_fed(crown: Crown, bud: Spot) -> Bool {
  claim result == any roots: List<Spot> { feeds(crown, bud, roots) }
  claim if result { crown.grams() >= grams_to_sprout }

  if crown.buds.get(bud) is not some(:living) or not crown.is_healthy_at(bud) { return false }
  healthy = crown.healthy_spots()
  patch = patch_around(bud, healthy)
  prove every roots: List<Spot> {
    if feeds(crown, bud, roots) { roots.size <= patch.size }
  } by {
    patch_is_largest(patch, healthy, roots)
  }

  proof pigeonhole(patch, spot => spot, crown.cells.keys())
  patch.size * grams_per_cell >= grams_to_sprout
}

// A connected run that starts in a complete patch can't leave it, so it can't be larger.
proof fn patch_is_largest(patch: [Spot], allowed: Set<Spot>, run: [Spot]) {
  require is_complete(patch, patch, allowed) and is_connected(run)
  require run.size > 0 and patch.has(run[0])
  require every spot in run { allowed.has(spot) }
  claim run.size <= patch.size

  pigeonhole(run, spot => spot, patch)
}

// Equal crowns can still have their cells in different orders, as they do after a reload.
pub proof fn equal_crowns_sprout_alike(a: Crown, b: Crown) {
  require a == b and is_viable(a)
  claim is_viable(b)

  prove every bud, _ in a.buds {
    every roots: List<Spot> {
      if feeds(a, bud, roots) { feeds(b, bud, roots) }
    }
  }
}

pub fn fed_buds(crown: Crown) -> List<Spot> {
  in_reading_order(crown.buds.keys().filter(bud => is_fed(crown, bud)))
}

// The most healthy root that any one living bud can draw on.
pub fn best_root_grams(crown: Crown) -> Int {
  healthy = crown.healthy_spots()
  var most = 0
  for spot, bud in crown.buds {
    if bud is :living and healthy.has(spot) { most = max(most, patch_around(spot, healthy).size) }
  }

  most * grams_per_cell
}
