// Which part of a drawing is shown, and which place in it is under the pointer.
import vectors { vec2 }
import ../rules/crown { Crown }
import ../rules/lattice { Point }
import ./outline { vec_of, xy }

// A square part of the drawing, which is what an <svg> shows.
pub data Frame { left: F64, top: F64, side: F64 }

// The square that holds a crown with `margin` times its size, and is never under `least` across.
pub fn Frame.around(crown: Crown, margin: F64, least: F64) -> Frame {
  points = crown.cells.map((spot, _) => vec_of(spot.center()))
  (xs, ys) = (points.map(point => point.x), points.map(point => point.y))
  (low, high) =
    (vec2(xs.min() else 0.0, ys.min() else 0.0), vec2(xs.max() else 0.0, ys.max() else 0.0))
  side = max(least, (max(high.x - low.x, high.y - low.y) + 30.0) * margin)
  Frame { left: (low.x + high.x - side) / 2.0, top: (low.y + high.y - side) / 2.0, side }
}

// The same square, moved so that the crown is at the top of it.
pub fn Frame.hung_from_top_of(self, crown: Crown) -> Frame {
  Frame { ..self, top: F64(crown.spots().first()?.center().y else 0) - 20.0 }
}

pub fn Frame.view_box(self) -> Text { "{xy(vec2(@left, @top))} {xy(vec2(@side, @side))}" }

pub fn Frame.middle(self) -> Point { @point_at(0.5, 0.5, 1.0, 1.0) }

// What's under a pixel of a box that shows the whole frame, centered.
pub fn Frame.point_at(self, x: F64, y: F64, width: F64, height: F64) -> Point {
  scale = @side / min(width, height)
  Point {
    x: (@left + @side / 2.0 + (x - width / 2.0) * scale).round().to_int_clamped(),
    y: (@top + @side / 2.0 + (y - height / 2.0) * scale).round().to_int_clamped(),
  }
}

pub fn Frame.nearest_inside(self, point: Point) -> Point {
  (low, high) = (@point_at(0.0, 0.0, 1.0, 1.0), @point_at(1.0, 1.0, 1.0, 1.0))
  Point { x: point.x.clamp(low.x, high.x), y: point.y.clamp(low.y, high.y) }
}
