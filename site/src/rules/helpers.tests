import ./crown { Bud, Crown, Tissue }
import ./lattice { Spot }
import ./sketch { Sketch }

pub fn drawn(picture: Str) -> Crown {
  rows = picture.lines().map(line => Text(line))
  Sketch { rows }.crown() else panic("that isn't a crown")
}

pub type Small = Int where 0 <= it <= 8
pub data Change { across: Small, down: Small, tissue: Tissue?, bud: Bud? }

// A block of root, nine cells each way, with some cells changed or taken out.
pub fn block_with(changes: [Change]) -> Crown {
  var crown = Crown()
  for down in 0..9 {
    for across in 0..9 {
      spot = Spot { column: across * 2 + down % 2, row: down }
      change = changes.last_where(it => it.across == across and it.down == down)
        else Change { across, down, tissue: :root(1), bud: none }
      crown.set_cell(spot, change.tissue else continue)
      crown.set_bud(spot, change.bud else continue)
    }
  }

  crown
}
