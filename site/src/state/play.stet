// The game that's being played, which is saved in the browser.
import storage
import widgets/dialog
import ../rules/division { Division }
import ../rules/game { Bed, Event, Game }
import ../rules/homes { Home }
import ../rules/replanting { replanted }
import ../rules/seasons
import ../rules/village { Neighbor }
import ./cutting

// Everyone's first game starts from the same clump.
const first_seed = 9

live saved = storage.slot("rhubarb", Game(first_seed), on.outside_change: cutting.check_crown())

pub live game = @saved.value
pub live is_save_unreadable = @saved.is_unreadable

// Returns what happened over the winter.
pub fn pass_year() -> List<Event> {
  @saved.change(it => {
    seasons.pass_year(edit it)
    it.diary.filter(entry => entry.year == it.year).map(entry => entry.event)
  })
}

pub fn replant(bed: Bed, division: Division, plan: [Home]) {
  @saved.change(it => it = replanted(it, bed, division, plan))
}

pub fn bake_for(neighbor: Neighbor) -> Bool { @saved.change(it => it.bake_for(neighbor)) }

fn new_seed() -> Int { Random.below(1_000_000) }

// This needs no question. It goes by the newest save, which another tab may have made.
pub fn begin_again() {
  seed = new_seed()
  @saved.change(it => it.begin_again(seed))
}

pub fn start_over() {
  cutting.put_back()
  @saved.set(Game(new_seed()))
}

pub fn ask_to_start_over() {
  detail = "This garden and its village will be forgotten, and you'll inherit a different clump."
  if await dialog.confirm(
    "Start over?",
    detail: detail,
    accept: "Start again",
    is_destructive: true,
  ) {
    start_over()
  }
}
