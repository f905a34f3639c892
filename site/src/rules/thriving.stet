// A piece thrives if, two springs after it's planted, it has buds enough and little rot.
import json { Json }
import ./crown { Crown }
import ./sprouting { fed_buds, is_fed }

// A piece is forecast this far, and a gift is left whole this long and then judged. The claims keep
// their own figure, and views/help.stet and views/piece_list.stet spell it out as "two springs".
pub const springs_until_show = 2

pub const buds_to_thrive = 4
pub const most_rot_to_thrive = 100

// What a crown is judged on. Starved buds don't count.
pub data Marks { buds: Int, rot_grams: Int }
pub Marks is Json

pub spec fn is_thriving(crown: Crown) -> Bool {
  crown.buds.keys().count(bud => is_fed(crown, bud)) >= 4
    and crown.cells.count((_, tissue) => tissue is :rot) * 10 <= 100
}

pub fn Marks.of(crown: Crown) -> Marks {
  claim result.thrives() == is_thriving(crown)

  Marks { buds: fed_buds(crown).size, rot_grams: crown.rot_grams() }
}

pub fn Marks.lacks_buds(self) -> Bool { @buds < buds_to_thrive }

pub fn Marks.is_too_rotten(self) -> Bool { @rot_grams > most_rot_to_thrive }

pub fn Marks.thrives(self) -> Bool { not @lacks_buds() and not @is_too_rotten() }
