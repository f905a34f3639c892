import json
import ./blade { Stroke }
import ./crown { Bud, Crown, Tissue }
import ./division { Division }
import ./game { Game }
import ./lattice { Point, Spot }
import ./plant { Plant }
import ./seasons { pass_year }
import ./sketch { Sketch }
import ./wishes { Appraisal }

pub fn drawn(picture: Str) -> Crown {
  rows = picture.lines().map(line => Text(line))
  Sketch { rows }.crown() else panic("that isn't a crown")
}

pub type Small = Int where 0 <= it <= 8
pub data Change { across: Small, down: Small, tissue: Tissue?, bud: Bud? }

// A block of root, nine cells each way, with some cells changed or taken out.
pub fn block_with(changes: [Change]) -> Crown {
  var crown = Crown()
  for down in 0..9 {
    for across in 0..9 {
      spot = Spot { column: across * 2 + down % 2, row: down }
      change = changes.last_where(it => it.across == across and it.down == down)
        else Change { across, down, tissue: :root(1), bud: none }
      crown.set_cell(spot, change.tissue else continue)
      crown.set_bud(spot, change.bud else continue)
    }
  }

  crown
}

// A plant of this shape, which is old enough to lift.
pub fn settled(picture: Str, age: Size = 4) -> Plant {
  saved = json.fill(`{"sketch": ?, "age": ?, "generation": 0}`, Sketch.of(drawn(picture)), age)
  json.try_decode<Plant>(saved) else panic("that couldn't be alive")
}

// Rows of 16 cells of young root that make up this weight, with a bud in each corner.
pub fn four_buds(grams: Int) -> Text {
  (cells, last_row) = (grams / 10, grams / 160 - 1)
  var picture = ""
  for cell in 0..cells {
    (row, column) = (cell / 16, cell % 16)
    if column == 0 and row > 0 { picture.add("\n" + " ".repeat(row % 2)) }
    picture.add(if (row == 0 or row == last_row) and column is 1 | 14 { "1*" } else { "1 " })
  }

  picture
}

// One row of root of this age, with a bud. It's too large to put on more, so it dies in the spring
// that its root turns to wood.
pub fn overgrown(age: Int) -> Text { "{age}*" + "{age} ".repeat(470) }

// All of this turns to wood next spring, and so it dies then.
pub const doomed = overgrown(5)

// A game whose only plant is this one, in the middle bed.
pub fn game_with(picture: Str) -> Game {
  var game = Game(1)
  game.beds[1] = settled(picture)
  game
}

pub fn after_years(take game: Game, years: Int) -> Game {
  for _ in 0..years { pass_year(edit game) }
  game
}

// Ten rows of 16 cells, which cut into four even quarters at x = 155 and y = 76. The top left one
// has a bud, the top right has two buds and 20 g of rot, the bottom left has a bud and 10 g of
// wood, and the bottom right has only a dead bud.
pub const slab = """
  1 1 1 1 1 1 1 1 1 1 1 1 1 1 # #
   1 1 1 1 1 1 1 1 1 1 1 1 1 1 1 1
  1 1 1*1 1 1 1 1 1 1 1*1 1 1*1 1
   1 1 1 1 1 1 1 1 1 1 1 1 1 1 1 1
  1 1 1 1 1 1 1 1 1 1 1 1 1 1 1 1
   1 1 1 1 1 1 1 1 1 1 1 1 1 1 1 1
  1 1 1 1 1 1 1 1 1 1 1 1 1 1 1 1
   1 1 1 1*1 1 1 1 1 1 1 1x1 1 1 1
  1 1 1 1 1 1 1 1 1 1 1 1 1 1 1 1
   = 1 1 1 1 1 1 1 1 1 1 1 1 1 1 1
  """

// Cuts a slab that's in the middle bed. The pieces are its top right, bottom right, top left and
// bottom left.
pub fn quartered(game: Game) -> Division {
  down = Stroke { from: Point { x: 155, y: -50 }, to: Point { x: 155, y: 300 } }
  across = Stroke { from: Point { x: -50, y: 76 }, to: Point { x: 400, y: 76 } }
  Division(game.beds[1].crown).after(down)?.after(across) else panic("the cuts missed")
}

pub fn appraised_quarters(game: Game) -> List<Appraisal> {
  quartered(game).pieces.map(piece => Appraisal.of(piece.crown))
}
