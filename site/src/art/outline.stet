// Turns a set of cells into a smooth outline, which is dead straight wherever the spade has been.
import splitmix
import vectors { Vec2, vec2 }
import ../rules/blade { Stroke }
import ../rules/lattice { Point, Spot }

pub type Vec = Vec2<F64>

// A point of an outline, which lies between `cell` and the empty spot in one of its six directions.
pub data Corner { at: Vec, cell: Spot, direction: Size, is_cut: Bool }

pub fn vec_of(point: Point) -> Vec { vec2(F64(point.x), F64(point.y)) }

pub fn toward(angle: F64) -> Vec { vec2(angle.cos(), angle.sin()) }

// A point as it's written in a path.
pub fn xy(point: Vec) -> Text { "{point.x.to_fixed(1)} {point.y.to_fixed(1)}" }

// A number from 0 to 1 that looks random, but is always the same for the same spot and salt.
pub fn noise(spot: Spot, salt: Int) -> F64 {
  F64(splitmix.mix(u64.wrap(spot.column * 73_856_093 + spot.row * 19_349_663 + salt)) % 1000)
    / 1000.0
}

// One closed loop for each lump of cells, and one for each hole.
pub fn loops_around(cells: Set<Spot>, faces: [Stroke]) -> List<List<Corner>> {
  var loops = List<List<Corner>>(), walked = Set<(Spot, Size)>()
  for cell in cells {
    for direction, next in cell.neighbors() {
      if cells.has(next) or walked.has((cell, direction)) { continue }
      corners = walk_round(cell, direction, cells, faces)
      for corner in corners { walked.add((corner.cell, corner.direction)) }
      loops.push(smoothed(smoothed(corners)))
    }
  }

  loops
}

// Follows an edge clockwise, with one hand on the cells, until it's back where it began.
fn walk_round(start: Spot, heading: Size, cells: Set<Spot>, faces: [Stroke]) -> List<Corner> {
  var corners = List<Corner>(), cell = start, direction = heading
  loop {
    corners.push(corner_at(cell, direction, faces))
    ahead = cell.neighbors()[(direction + 1) % 6]
    if cells.has(ahead) {
      (cell, direction) = (ahead, (direction + 5) % 6)
    } else {
      direction = (direction + 1) % 6
    }

    if cell == start and direction == heading { return corners }
  }
}

fn corner_at(cell: Spot, direction: Size, faces: [Stroke]) -> Corner {
  (inside, outside) = (cell.center(), cell.neighbors()[direction].center())
  cut = faces.filter_map(face => crossing(face, inside, outside)).min()

  // Smoothing pulls an uncut edge in, so it starts a little more than halfway out.
  reach = cut else (0.5 + 0.3 * noise(cell, direction))
  at = vec_of(inside) + vec_of(outside.minus(inside)) * reach
  Corner { at, cell, direction, is_cut: cut is not none }
}

// How far along the way between two points a cut lies, if it parts them.
fn crossing(face: Stroke, from: Point, to: Point) -> F64? {
  (near, far) = (face.lean(from), face.lean(to))
  if (near < 0) == (far < 0) { none } else { F64(near) / F64(near - far) }
}

fn smoothed(corners: [Corner]) -> List<Corner> {
  count = corners.size
  List.filled_by(count, i => {
    (before, corner, after) =
      (corners[(i + count - 1) % count], corners[i], corners[(i + 1) % count])
    if corner.is_cut { return corner }
    Corner { ..corner, at: corner.at * 0.5 + (before.at + after.at) * 0.25 }
  })
}

pub fn path_of(loops: [List<Corner>]) -> Text {
  var path = ""
  for corners in loops {
    path.add("M{xy((corners[corners.size - 1].at + corners[0].at) * 0.5)}")
    for i, corner in corners {
      halfway = (corner.at + corners[(i + 1) % corners.size].at) * 0.5
      path.add("{if corner.is_cut { "L" } else { "Q" }}{xy(corner.at)} {xy(halfway)}")
    }

    path.add("Z")
  }

  path
}
