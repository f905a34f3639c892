// A crown written as rows of text, which is how it's saved and how the tests draw one.
//
//     0 1*1
//      1 = # 2x
//
// A digit is root of that age, = is wood and # is rot. A * after it is a living bud, and an x is a
// dead one.
import json { Json }
import ./crown { Age, Bud, Crown, Tissue }
import ./lattice { Spot }

// Far more than any crown could creep, and small enough that no sum about it overflows.
type Offset = Int where -1_000_000 <= it <= 1_000_000

pub data Sketch { left: Offset = 0, top: Offset = 0, rows: List<Text> }
pub Sketch is Json

fn tissue_mark(tissue: Tissue) -> Ascii {
  match tissue {
    :root(age) => '0' + u8(age)
    :wood => '='
    :rot => '#'
  }
}

fn bud_mark(bud: Bud) -> Ascii {
  if bud is :living { '*' } else { 'x' }
}

fn tissue_marked(mark: u8) -> Tissue? {
  match mark {
    '=' => :wood
    '#' => :rot
    else => :root(try Age.of(try mark.to_digit(10)))
  }
}

// The mark at a place, where all that's outside the rows is blank.
spec fn mark_in(rows: [Text], across: Int, down: Int) -> u8 {
  if 0 <= down < rows.size and 0 <= across < rows[down].size { rows[down][across] } else { ' ' }
}

spec fn cell_mark_for(crown: Crown, spot: Spot) -> u8 {
  if crown.cells.get(spot) is some(tissue) { tissue_mark(tissue) } else { ' ' }
}

spec fn bud_mark_for(crown: Crown, spot: Spot) -> u8 {
  if crown.buds.get(spot) is some(bud) { bud_mark(bud) } else { ' ' }
}

// Each cell is marked in its place with its bud to the right, and there are no other marks.
pub spec fn Sketch.shows(self, crown: Crown) -> Bool {
  every spot: Spot {
    (across, down) = (spot.column - @left, spot.row - @top)
    mark_in(@rows, across, down) == cell_mark_for(crown, spot)
      and mark_in(@rows, across + 1, down) == bud_mark_for(crown, spot)
  }
}

pub fn Sketch.of(crown: Crown) -> Sketch {
  claim result.shows(crown)

  spots = crown.spots()
  left = spots.map(spot => spot.column).min() else 0
  top = spots.first()?.row else 0
  var rows = List<Text>()
  for at, spot in spots {
    invariant every it: Spot {
      (across, down) = (it.column - left, it.row - top)
      is_done = spots[..at].has(it)
      mark_in(rows, across, down) == (if is_done { cell_mark_for(crown, it) } else { ' ' })
        and mark_in(rows, across + 1, down) == (if is_done { bud_mark_for(crown, it) } else { ' ' })
    }

    invariant every it in spots[at..] { size_of_row(rows, it.row - top) <= it.column - left }

    write_mark(edit rows, spot.column - left, spot.row - top, tissue_mark(crown.cells[spot]))
    if crown.buds.get(spot) is some(bud) {
      write_mark(edit rows, spot.column - left + 1, spot.row - top, bud_mark(bud))
    }
  }

  Sketch { left, top, rows }
}

spec fn size_of_row(rows: [Text], down: Int) -> Int {
  if 0 <= down < rows.size { rows[down].size } else { 0 }
}

// Adds a mark beyond the end of its row.
fn write_mark(edit rows: List<Text>, across: Size, down: Size, mark: Ascii) {
  proved require size_of_row(rows, down) <= across
  claim every y: Int {
    size_of_row(rows, y) == if y == down { across + 1 } else { size_of_row(old rows, y) }
  }

  claim every x: Int {
    every y: Int {
      mark_in(rows, x, y) == if x == across and y == down { mark } else { mark_in(old rows, x, y) }
    }
  }

  if rows.size <= down { rows.grow_by(down + 1 - rows.size, "") }
  edit row = rows[down]
  row.add(" ".repeat(across - row.size))
  row.push(mark)
}

// This is none if there's a mark that means nothing, a cell that's off the honeycomb, or a bud with
// no cell under it.
pub fn Sketch.crown(self) -> Crown? {
  claim if result is some(crown) { @shows(crown) }
  claim if result is none {
    every crown: Crown { not @shows(crown) }
  }

  var crown = Crown()
  for down, row in @rows {
    invariant @shows_before(crown, 0, down)

    for across, mark in row.bytes {
      invariant @shows_before(crown, across, down)

      if mark is '*' | 'x' {
        spot = try Spot.at(@left + across - 1, @top + down)
        if not crown.cells.has(spot) { return none }
        crown.set_bud(spot, if mark == '*' { :living } else { :dead })
      } else if mark != ' ' {
        crown.set_cell(try Spot.at(@left + across, @top + down), try tissue_marked(mark))
      }
    }
  }

  crown
}

// The crown has just the marks that come before this place.
spec fn Sketch.shows_before(self, crown: Crown, x: Int, y: Int) -> Bool {
  every spot: Spot {
    (across, down) = (spot.column - @left, spot.row - @top)
    cell_mark_for(crown, spot)
        == (if down < y or (down == y and across < x) { mark_in(@rows, across, down) } else { ' ' })
      and bud_mark_for(crown, spot)
        == (if down < y or (down == y and across + 1 < x) {
          mark_in(@rows, across + 1, down)
        } else {
          ' '
        })
  }
}

// So what Sketch.of writes can only be read as the crown that it was given.
pub proof fn reads_back(sketch: Sketch, crown: Crown) {
  require sketch.shows(crown)
  claim if sketch.crown() returns again { again == crown }
}
