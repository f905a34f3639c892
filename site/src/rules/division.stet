// A lifted crown and the pieces that it has been cut into.
import ./blade { Stroke }
import ./crown { Bud, Crown }
import ./lattice { Point, Spot, patch_around }
import ./sprouting { can_sprout }

// A piece that weighs this much or less is a crumb.
pub const heaviest_crumb = 100

pub data Piece {
  crown: Crown,
  // How far it has been pushed from its place in the whole crown.
  offset: Point = Point { x: 0, y: 0 },
  // The cuts that shaped it, measured as if it hadn't been pushed.
  faces: List<Stroke> = [],
}

spec fn holding_cell(pieces: [Piece], spot: Spot) -> Int {
  pieces.count(piece => piece.crown.cells.has(spot))
}

spec fn holding_bud(pieces: [Piece], spot: Spot) -> Int {
  pieces.count(piece => piece.crown.buds.has(spot))
}

spec fn total_cells(pieces: [Piece]) -> Int { pieces.sum(piece => piece.crown.cells.size) }

// Each of the part's cells and buds is just as it is in the whole.
pub spec fn is_part_of(part: Crown, whole: Crown) -> Bool {
  (every spot, tissue in part.cells { whole.cells.get(spot) == tissue })
    and every spot, bud in part.buds { whole.buds.get(spot) == bud }
}

// No cell is in both, and so no bud is either.
pub spec fn are_apart(a: Crown, b: Crown) -> Bool {
  every spot, _ in a.cells { not b.cells.has(spot) }
}

// Each cell is in exactly one piece, the weights add up, and nothing has been added or altered.
spec fn add_up_to(pieces: [Piece], whole: Crown) -> Bool {
  (every spot: Spot { holding_cell(pieces, spot) == Int(whole.cells.has(spot)) })
    and total_cells(pieces) == whole.cells.size
    and every piece in pieces { is_part_of(piece.crown, whole) }
}

pub type Division {
  pub readonly whole: Frozen<Crown>,
  pub readonly pieces: List<Piece>,
  // These have been swept off the mat, and so are no longer among the pieces.
  pub readonly crumbs: List<Piece>,
  pub readonly destroyed: Set<Spot>,
  pub readonly cuts: Int,
}
  // The cut pieces and the crumbs add up to the original crown.
  claim add_up_to(@pieces + @crumbs, @whole)
  // Each bud belongs to exactly one piece or crumb, or else is destroyed, and never both.
  claim every spot: Spot {
    holding_bud(@pieces + @crumbs, spot) + Int(@destroyed.has(spot)) == Int(@whole.buds.has(spot))
  }
  // Nothing that could have been planted is ever swept away.
  claim every crumb in @crumbs { not can_sprout(crumb.crown) }

pub proof fn pieces_are_apart(division: Division) {
  claim every i, a in division.pieces {
    every j, b in division.pieces { i == j or are_apart(a.crown, b.crown) }
  }
}

pub fn Division.new(whole: Crown) -> Division {
  claim identical(result.whole.value, whole) and result.destroyed.is_empty()
  claim result.cuts == 0 and result.pieces.size == 1 and result.crumbs.is_empty()

  Division {
    whole: Frozen.of(whole),
    pieces: [Piece { crown: whole }],
    crumbs: [],
    destroyed: Set(),
    cuts: 0,
  }
}

pub fn Division.living_buds_kept(self) -> Int { @pieces.sum(piece => piece.crown.living_buds()) }

pub fn Division.living_buds_swept(self) -> Int { @crumbs.sum(crumb => crumb.crown.living_buds()) }

pub fn Division.living_buds_destroyed(self) -> Int {
  @whole.buds.count((spot, bud) => bud is :living and @destroyed.has(spot))
}

// Those that are on no piece, whether they were swept up or destroyed.
pub fn Division.living_buds_lost(self) -> Int {
  claim @pieces.sum(piece => piece.crown.living_buds()) + result == @whole.living_buds()

  proof parts_share_living_buds(@pieces + @crumbs, @whole)
  @living_buds_swept() + @living_buds_destroyed()
}

pub fn Piece.is_under(self, stroke: Stroke) -> Bool {
  blade = stroke.relative_to(@offset)
  @crown.cells.any((spot, _) => blade.crosses_cell_at(spot.center()))
}

fn Piece.is_struck_at(self, spot: Spot, stroke: Stroke) -> Bool {
  stroke.relative_to(@offset).strikes_bud_at(spot.center())
}

// What's left after one more cut, or none if that wouldn't part anything.
pub fn Division.after(self, stroke: Stroke) -> Division? {
  claim if result is some(next) {
    identical(next.whole, @whole) and next.cuts == @cuts + 1 and next.pieces.size > @pieces.size
  }

  // No line touches a crumb that's been swept up.
  claim if result is some(next) { identical(next.crumbs, @crumbs) }

  // A bud is destroyed by the blade, and by nothing else.
  claim if result is some(next) {
    every spot: Spot {
      next.destroyed.has(spot) == (@destroyed.has(spot) or loses_bud(@pieces, spot, stroke))
    }
  }

  // The crumbs are left out from here on, which can only lower a bud's count.
  prove every spot: Spot { holding_bud(@pieces, spot) + Int(@destroyed.has(spot)) <= 1 }

  var pieces = List<Piece>(), destroyed = copy @destroyed
  for at, piece in @pieces {
    invariant every spot: Spot {
      holding_cell(pieces, spot) == holding_cell(@pieces[..at], spot)
    }

    invariant total_cells(pieces) == total_cells(@pieces[..at])
    invariant every it in pieces { is_part_of(it.crown, @whole) }
    invariant every spot: Spot {
      destroyed.has(spot) == (@destroyed.has(spot) or loses_bud(@pieces[..at], spot, stroke))
    }

    invariant every spot: Spot {
      holding_bud(pieces, spot) + Int(destroyed.has(spot))
        == holding_bud(@pieces[..at], spot) + Int(@destroyed.has(spot))
    }

    prove every spot: Spot {
      holding_bud(@pieces[..at + 1], spot)
        == holding_bud(@pieces[..at], spot) + Int(piece.crown.buds.has(spot))
    }

    prove every spot: Spot { not (piece.crown.buds.has(spot) and destroyed.has(spot)) }

    if piece.is_under(stroke) {
      pieces.append(piece.cut(stroke, edit destroyed))
    } else {
      pieces.push(piece)
    }
  }

  if pieces.size <= @pieces.size { return none }
  Division { whole: @whole, pieces, crumbs: copy @crumbs, destroyed, cuts: @cuts + 1 }
}

spec fn loses_bud(pieces: [Piece], spot: Spot, stroke: Stroke) -> Bool {
  any piece in pieces {
    piece.crown.buds.has(spot) and piece.is_under(stroke) and piece.is_struck_at(spot, stroke)
  }
}

fn Piece.cut(self, stroke: Stroke, edit destroyed: Set<Spot>) -> List<Piece> {
  claim add_up_to(result, @crown)
  claim every spot: Spot {
    is_lost = @crown.buds.has(spot) and @is_struck_at(spot, stroke)
    destroyed.has(spot) == ((old destroyed).has(spot) or is_lost)
      and holding_bud(result, spot) + Int(is_lost) == Int(@crown.buds.has(spot))
  }

  var crown = copy @crown
  for spot, _ in @crown.buds {
    invariant identical(crown.cells, @crown.cells)
    invariant every it: Spot {
      is_lost = @crown.buds.has(it) and not _rest.has(it) and @is_struck_at(it, stroke)
      destroyed.has(it) == ((old destroyed).has(it) or is_lost)
        and crown.buds.get(it) == if is_lost { none } else { @crown.buds.get(it) }
    }

    if @is_struck_at(spot, stroke) {
      crown.remove_bud(spot)
      destroyed.add(spot)
    }
  }

  blade = stroke.relative_to(@offset)
  faces = @faces + [blade]
  (left, right) = crown.split(Set.of(crown.cells.keys().filter(it => blade.lean(it.center()) < 0)))
  prove is_part_of(left, @crown) and is_part_of(right, @crown)
  lumps(left, @offset, faces) + lumps(right, @offset, faces)
}

// A cut across a hollow can leave several lumps on one side, and each is a piece of its own.
fn lumps(crown: Crown, offset: Point, faces: [Stroke]) -> List<Piece> {
  claim add_up_to(result, crown)
  claim every spot: Spot { holding_bud(result, spot) == Int(crown.buds.has(spot)) }

  var pieces = List<Piece>(), rest = copy crown
  while not rest.cells.is_empty() {
    invariant every spot: Spot {
      holding_cell(pieces, spot) + Int(rest.cells.has(spot)) == Int(crown.cells.has(spot))
    }

    invariant every spot: Spot {
      holding_bud(pieces, spot) + Int(rest.buds.has(spot)) == Int(crown.buds.has(spot))
    }

    invariant total_cells(pieces) + rest.cells.size == crown.cells.size
    invariant is_part_of(rest, crown) and every it in pieces { is_part_of(it.crown, crown) }

    spots = rest.spots()
    (lump, others) = rest.split(Set.of(patch_around(spots[0], Set.of(spots))))
    prove is_part_of(lump, crown) and is_part_of(others, crown)
    pieces.push(Piece { crown: lump, offset, faces })
    rest = others
  }

  pieces
}

fn Piece.is_crumb(self) -> Bool { @crown.grams() <= heaviest_crumb }

// It makes no difference to the totals which list a piece is in.
proof fn reordering_loses_nothing(after: [Piece], before: [Piece], whole: Crown) {
  require is_permutation(after, before) and add_up_to(before, whole)
  claim add_up_to(after, whole)
  claim every spot: Spot { holding_bud(after, spot) == holding_bud(before, spot) }
}

// Takes the crumbs out from among the pieces. Only you do this, since a neighbor has no mat.
pub fn Division.sweep(edit self) {
  // Just what weighs 100 g or less is swept. The other pieces are unchanged, and keep their order.
  claim identical(@pieces, (old @pieces).filter(it => it.crown.grams() > 100))
  claim identical(@crumbs, old @crumbs + (old @pieces).filter(it => it.crown.grams() <= 100))
  claim identical(@whole, old @whole) and identical(@destroyed, old @destroyed)
  claim @cuts == old @cuts

  spec before = @pieces + @crumbs
  @crumbs += @pieces.filter(piece => piece.is_crumb())
  @pieces.retain(piece => not piece.is_crumb())
  proof reordering_loses_nothing(@pieces + @crumbs, before, @whole)
}

// Pushes each piece out from the middle, so that there's room to see it and to cut it again.
pub fn Division.spread_out(edit self) {
  claim identical(@whole, old @whole) and identical(@destroyed, old @destroyed)
  claim @cuts == old @cuts and @pieces.size == old @pieces.size and identical(@crumbs, old @crumbs)
  claim every i, piece in old @pieces { identical(@pieces[i].crown, piece.crown) }

  middle = @whole.middle()
  for edit piece in @pieces {
    away = piece.crown.middle().minus(middle)
    piece.offset = Point { x: away.x / 4, y: away.y / 4 }
  }
}

// Each living bud that was lifted is kept, swept up or destroyed, and just one of those.
pub proof fn each_living_bud_counts_once(division: Division) {
  claim division.living_buds_kept()
      + division.living_buds_swept()
      + division.living_buds_destroyed()
    == division.whole.living_buds()

  parts_share_living_buds(division.pieces + division.crumbs, division.whole)
}

// Counting part by part comes to the same as counting bud by bud.
proof fn parts_share_living_buds(parts: [Piece], whole: Crown) {
  require every part in parts { is_part_of(part.crown, whole) }
  claim parts.sum(part => part.crown.living_buds())
    == whole.buds.entry_list()
      .sum(bud => if bud.value is :living { holding_bud(parts, bud.key) } else { 0 })

  if parts.size > 0 {
    parts_share_living_buds(parts[..parts.size - 1], whole)
    living_buds_of_part(parts[parts.size - 1].crown.buds, whole.buds)
  }
}

proof fn living_buds_of_part(part: Map<Spot, Bud>, whole: Map<Spot, Bud>) {
  require every spot, bud in part { whole.get(spot) == bud }
  claim part.count((_, bud) => bud is :living)
    == whole.count((spot, bud) => bud is :living and part.has(spot))

  // Both sides count the same pairs of a bud in the part and that bud in the whole.
  sum_by_rows_or_columns(
    part.entry_list(),
    whole.entry_list(),
    (a, b) => Int(a.key == b.key and a.value is :living and b.value is :living),
    a => Int(a.value is :living),
    b => Int(b.value is :living and part.has(b.key)),
  )
}
