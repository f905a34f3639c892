import ../rules/division { Division }
import ../rules/helpers { drawn, slab }

fn loops_of(picture: Str) -> List<List<Corner>> { loops_around(Set.of(drawn(picture).spots()), []) }

test "there's a loop for each lump and for each hole" {
  expect loops_of("1").map(corners => corners.size) == [6]
  expect loops_of("1 1   1").map(corners => corners.size) == [10, 6]
  expect loops_of("  1 1\n 1   1\n  1 1").map(corners => corners.size).sorted() == [6, 18]
}

test "both sides of a cut are drawn on the line that was cut" {
  slant = Stroke { from: Point { x: 100, y: -50 }, to: Point { x: 200, y: 250 } }
  division = Division(drawn(slab)).after(slant) else panic("the cut missed")
  for piece in division.pieces {
    cut = loops_around(Set.of(piece.crown.spots()), piece.faces)[0].filter(it => it.is_cut)
    expect cut.size > 15
    expect cut.all(corner => (corner.at.x - 100.0).is_near((corner.at.y + 50.0) / 3.0, 0.001))
  }
}
