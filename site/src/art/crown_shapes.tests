import ../rules/division { Division }
import ../rules/helpers { drawn }
import ../rules/lattice { Point }

test "a cut through one kind of tissue leaves a face of that kind alone" {
  mark = each("1", "=", "#")
  crown = drawn("1 {mark} {mark} {mark} 1\n 1 {mark} {mark} 1\n1 {mark} {mark} {mark} 1")
  down = Stroke { from: Point { x: 45, y: -50 }, to: Point { x: 45, y: 90 } }
  division = Division(crown).after(down) else panic("the cut missed")
  for piece in division.pieces {
    shapes = Shapes.of(piece.crown, piece.faces)
    expect (shapes.cut_root != "", shapes.cut_wood != "", shapes.cut_rot != "")
      == (mark == "1", mark == "=", mark == "#")
  }
}
