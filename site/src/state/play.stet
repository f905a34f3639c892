// The game that's being played, which is saved in the browser.
import storage
import ../rules/game { Game }
import ../rules/seasons

// Everyone's first game starts from the same clump.
const first_seed = 9

live saved = storage.slot("rhubarb", Game(first_seed))

pub live game = @saved.value

pub fn pass_year() { @saved.change(it => seasons.pass_year(edit it)) }
