// A crown written as rows of text, which is how it's saved and how the tests draw one.
//
//     0 1*1
//      1 = # 2x
//
// A digit is root of that age, = is wood and # is rot. A * after it is a living bud, and an x is a
// dead one.
import json { Json }
import ./crown { Age, Bud, Crown, Tissue }
import ./lattice { Spot }

// Far more than any crown could creep, and small enough that no sum about it overflows.
type Offset = Int where -1_000_000 <= it <= 1_000_000

pub data Sketch { left: Offset = 0, top: Offset = 0, rows: List<Text> }
pub Sketch is Json

fn tissue_mark(tissue: Tissue) -> Text {
  match tissue {
    :root(age) => "{age}"
    :wood => "="
    :rot => "#"
  }
}

fn tissue_marked(mark: u8) -> Tissue? {
  match mark {
    '=' => :wood
    '#' => :rot
    else => :root(try Age.of(try mark.to_digit(10)))
  }
}

pub fn Sketch.of(crown: Crown) -> Sketch {
  spots = crown.spots()
  left = spots.map(spot => spot.column).min() else 0
  top = spots.first()?.row else 0
  var rows = List<Text>()
  for spot in spots {
    while rows.size <= spot.row - top { rows.push("") }
    bud = match crown.buds.get(spot) {
      some(:living) => "*"
      some(:dead) => "x"
      none => ""
    }

    edit row = rows[spot.row - top]
    row = row.pad_end(spot.column - left) + tissue_mark(crown.cells[spot]) + bud
  }

  Sketch { left, top, rows }
}

// This is none if there's a mark that means nothing, a cell that's off the honeycomb, or a bud with
// no cell under it.
pub fn Sketch.crown(self) -> Crown? {
  var crown = Crown()
  for down, row in @rows {
    for across, mark in row.bytes {
      if mark is '*' | 'x' {
        spot = try Spot.at(@left + across - 1, @top + down)
        if not crown.cells.has(spot) { return none }
        crown.set_bud(spot, if mark == '*' { :living } else { :dead })
      } else if mark != ' ' {
        crown.set_cell(try Spot.at(@left + across, @top + down), try tissue_marked(mark))
      }
    }
  }

  crown
}
