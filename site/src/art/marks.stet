// Where the marks go that are drawn over the pieces.
import ../rules/blade { Stroke }
import ../rules/division { Piece }
import ../rules/lattice { Point, Spot }
import ./outline { vec_of, xy }

// Near the middle of the piece, but if possible not over a bud or rot, which the player has to see.
pub fn badge_place(piece: Piece) -> Point {
  (crown, middle) = (piece.crown, piece.crown.middle())
  best = crown.spots()
    .min_by(spot => (would_hide_something(piece, spot), spot.center().squared_distance_to(middle)))
  (best?.center() else middle).plus(piece.offset)
}

fn would_hide_something(piece: Piece, spot: Spot) -> Bool {
  piece.crown.cells[spot] is :rot
    or piece.crown.buds.any((bud, _) => bud.center().distance_to(spot.center()) < 32.0)
}

// The stroke's line, from where it enters the piece to where it leaves.
pub fn blade_path(piece: Piece, stroke: Stroke) -> Text {
  start = vec_of(stroke.from)
  along = vec_of(stroke.to.minus(stroke.from)) * (1.0 / stroke.length())
  places = piece.crown.cells.map((spot, _) => vec_of(spot.center().plus(piece.offset)) - start)
  reaches =
    places.filter(it => (it.x * along.y - it.y * along.x).abs() < 20.0).map(it => it.dot(along))
  (first, last) = ((reaches.min() else 0.0) - 16.0, (reaches.max() else 0.0) + 16.0)
  "M{xy(start + along * first)}L{xy(start + along * last)}"
}
