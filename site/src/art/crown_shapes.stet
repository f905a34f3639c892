// The paths that make up the picture of a crown.
import math { tau }
import vectors { vec2 }
import ../rules/blade { Stroke }
import ../rules/crown { Crown, Tissue, oldest_root }
import ./outline { Corner, Vec, loops_around, noise, path_of, toward, vec_of, xy }

// How far below the top of a crown its bottom edge is drawn.
pub const thickness = 13.0

pub data Shapes {
  body: Text,
  // The root that's at least one year old, then two, and so on. These show how it has grown.
  rings: List<Text>,
  wood: Text,
  rot: Text,
  cut_root: Text,
  cut_wood: Text,
  cut_rot: Text,
  trailing_roots: Text,
}

pub fn Shapes.of(crown: Crown, faces: [Stroke]) -> Shapes {
  edge = loops_around(Set.of(crown.spots()), faces)
  Shapes {
    body: path_of(edge),
    rings: List.filled_by(oldest_root, i => region(crown, faces, it => is_older_than(it, i))),
    wood: region(crown, faces, tissue => tissue is :wood),
    rot: region(crown, faces, tissue => tissue is :rot),
    cut_root: cut_faces(crown, edge, tissue => tissue is :root(_)),
    cut_wood: cut_faces(crown, edge, tissue => tissue is :wood),
    cut_rot: cut_faces(crown, edge, tissue => tissue is :rot),
    trailing_roots: edge
      .flat_map(it => it.filter_map(corner => trailing_root(crown, corner)))
      .join(""),
  }
}

fn is_older_than(tissue: Tissue, years: Int) -> Bool {
  if tissue is :root(age) { age > years } else { true }
}

fn region(crown: Crown, faces: [Stroke], belongs: fn(Tissue) -> Bool) -> Text {
  path_of(loops_around(Set.of(crown.spots().filter(spot => belongs(crown.cells[spot]))), faces))
}

// The wall that the spade leaves in one kind of tissue, as a strip under each stretch of cut edge.
// A stretch can join two cells, so each has the half that's beside it.
fn cut_faces(crown: Crown, edge: [List<Corner>], belongs: fn(Tissue) -> Bool) -> Text {
  var path = ""
  for corners in edge {
    for i, corner in corners {
      next = corners[(i + 1) % corners.size]
      if not corner.is_cut or not next.is_cut { continue }
      halfway = (corner.at + next.at) * 0.5
      if belongs(crown.cells[corner.cell]) { path.add(strip_under(corner.at, halfway)) }
      if belongs(crown.cells[next.cell]) { path.add(strip_under(halfway, next.at)) }
    }
  }

  path
}

fn strip_under(from: Vec, to: Vec) -> Text {
  "M{xy(from)}L{xy(to)}v{thickness}L{xy(from + vec2(0.0, thickness))}Z"
}

// A few places on the healthy, uncut edge trail a tapering root. These are only decoration.
fn trailing_root(crown: Crown, corner: Corner) -> Text? {
  (cell, salt) = (corner.cell, 10 * corner.direction)
  if corner.is_cut or not crown.is_healthy_at(cell) or noise(cell, salt + 7) > 0.13 { return none }
  size = noise(cell, salt + 8).powi(2)
  var at = vec_of(cell.center()) + vec2(0.0, thickness / 2.0)
  var angle = F64(corner.direction) * tau / 6.0
  var left = List<Vec>(), right = List<Vec>()
  steps = 16
  for step in 0..=steps {
    width = (2.0 + 10.0 * size) * (1.0 - F64(step) / F64(steps)).pow(0.8) + 0.8
    across = toward(angle + tau / 4.0) * width
    left.push(at + across)
    right.push(at - across)
    angle += (noise(cell, salt + 100 * step) - 0.5) * 0.85
    at = at + toward(angle) * (3.2 + 3.3 * size)
  }

  "M{(left + right.reversed()).map(xy).join("L")}Z"
}
