// Who lives where. Places are in the map's units, and neighbors ask in the order they're listed.
import json { Json }
import ./lattice { Point }
import ./wishes { Wish }

const meters_per_unit = 2.0

pub const cottage = Point { x: 150, y: 415 }

pub table Neighbor | title: Str     | x: Int | y: Int | wish: Wish {
  okafor           | "Mrs Okafor"   | 262    | 425    | :anything
  wren             | "Wren"         | 205    | 285    | :potted
  lindqvist        | "Dr Lindqvist" | 72     | 290    | :clean
  pym              | "Miss Pym"     | 110    | 540    | :pair
  bram             | "Bram"         | 290    | 555    | :hefty
  amos             | "Rev. Amos"    | 245    | 160    | :young
  sal              | "Sal"          | 440    | 425    | :clean_pair
  finch            | "Old Mr Finch" | 95     | 130    | :lone_bud
  priya            | "Priya"        | 435    | 245    | :neat
  novak            | "Jan Novak"    | 478    | 555    | :big_pair
  hale             | "Major Hale"   | 425    | 85     | :showpiece
  ines             | "Ines"         | 682    | 378    | :potted
  moss             | "Mr Moss"      | 668    | 232    | :young
  tanaka           | "Ms Tanaka"    | 705    | 518    | :clean_pair
  gwen             | "Gwen"         | 715    | 85     | :showpiece
}

pub Neighbor is Json

// Bram keeps the forge, and will grind a spade for a pie.
pub const smith = Neighbor.bram

pub fn Neighbor.place(self) -> Point { Point { x: @x, y: @y } }

pub fn Neighbor.meters_from_cottage(self) -> Int {
  (@place().distance_to(cottage) * meters_per_unit).round().to_int_clamped()
}
