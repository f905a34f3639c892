// The geometry of one straight cut.
import ./lattice { Point }

// A bud whose middle is this close to a cut is destroyed. Buds are drawn this size.
pub const bud_radius = 15

// Every place inside a crown is this close to the middle of some cell.
const cell_radius = 12

// A line that the player has drawn. It picks which pieces to cut, and the spade then goes right
// through each of them.
pub data Stroke { from: Point, to: Point }

fn dot(a: Point, b: Point) -> Int { a.x * b.x + a.y * b.y }

fn Stroke.direction(self) -> Point { @to.minus(@from) }

pub fn Stroke.length(self) -> F64 { @from.distance_to(@to) }

// The same stroke, as seen by a piece that has been moved by `offset`.
pub fn Stroke.relative_to(self, offset: Point) -> Stroke {
  Stroke { from: @from.minus(offset), to: @to.minus(offset) }
}

// The point's distance from the line times the stroke's length. It's negative on one side.
pub fn Stroke.lean(self, point: Point) -> Int {
  (along, out) = (@direction(), point.minus(@from))
  along.x * out.y - along.y * out.x
}

fn Stroke.passes_within(self, radius: Int, point: Point) -> Bool {
  @lean(point) * @lean(point) <= radius * radius * dot(@direction(), @direction())
}

pub fn Stroke.strikes_bud_at(self, point: Point) -> Bool { @passes_within(bud_radius, point) }

// Whether the part that was drawn, from end to end, goes over this cell.
pub fn Stroke.crosses_cell_at(self, point: Point) -> Bool {
  progress = dot(point.minus(@from), @direction())
  0 < progress < dot(@direction(), @direction()) and @passes_within(cell_radius, point)
}
