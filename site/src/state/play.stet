// The game that's being played, which is saved in the browser.
import storage
import ../rules/division { Division }
import ../rules/game { Bed, Game }
import ../rules/replanting { Home, replanted }
import ../rules/seasons
import ../rules/village { Neighbor }
import ./cutting

// Everyone's first game starts from the same clump.
const first_seed = 9

live saved = storage.slot("rhubarb", Game(first_seed), on.outside_change: cutting.abandon())

pub live game = @saved.value

pub fn pass_year() { @saved.change(it => seasons.pass_year(edit it)) }

pub fn replant(bed: Bed, division: Division, plan: [Home]) {
  @saved.change(it => it = replanted(it, bed, division, plan))
}

pub fn bake_for(neighbor: Neighbor) -> Bool { @saved.change(it => it.bake_for(neighbor)) }
