// Where the marks go that are drawn over the pieces.
import ../rules/blade { Stroke }
import ../rules/crown { Crown }
import ../rules/division { Piece }
import ../rules/lattice { Point, Spot }
import ./outline { vec_of, xy }

// Near the middle of the piece, but clear of the buds, wood and rot that the player has to see.
pub fn badge_place(piece: Piece) -> Point {
  (crown, middle) = (piece.crown, piece.crown.middle())
  best =
    crown.spots().min_by(spot => (clutter(crown, spot), spot.center().squared_distance_to(middle)))
  (best?.center() else middle).plus(piece.offset)
}

fn clutter(crown: Crown, spot: Spot) -> Int {
  flaws = (spot.neighbors().list() + [spot]).count(it => crown.cells.get(it) is some(:wood | :rot))
  flaws + 7 * crown.buds.count((bud, _) => bud.center().distance_to(spot.center()) < 32.0)
}

// The stroke's line, from where it enters the piece to where it leaves.
pub fn blade_path(piece: Piece, stroke: Stroke) -> Text {
  start = vec_of(stroke.from)
  along = vec_of(stroke.to.minus(stroke.from)) * (1.0 / stroke.length())
  places = piece.crown.cells.map((spot, _) => vec_of(spot.center().plus(piece.offset)) - start)
  reaches =
    places.filter(it => (it.x * along.y - it.y * along.x).abs() < 20.0).map(it => it.dot(along))
  (first, last) = ((reaches.min() else 0.0) - 16.0, (reaches.max() else 0.0) + 16.0)
  "M{xy(start + along * first)}L{xy(start + along * last)}"
}
