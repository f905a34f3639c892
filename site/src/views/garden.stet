// The main screen, where the years go by.
import icons { Icon }
import widgets/toasts
import ../rules/game { Event, Game }
import ../state/play
import ./beds { Beds }
import ./diary { Diary }
import ./ending { Ending }
import ./requests { Requests }
import ./village_map { VillageMap }
import ./words { event_words }

// The page shows this many toasts at once, and one more would replace the oldest.
const most_notices = 3

pub view GardenScreen() {
  game = play.game

  // The tabindex lets this take the focus from any control in it that goes away.
  <main class="garden" id="garden" tabindex="-1">
    if play.is_save_unreadable {
      <p class="unreadable" role="alert">
        "Your saved game couldn't be read, so this is a new one."
      </p>
    }
    <Ending/>
    <section class="yours" aria-label="Your garden">
      if not game.has_died_out() {
        <div class="next-step">
          <p id="advice" role="status">{advice(game)}</p>
          <button id="next-year" class.primary={not has_crowded_bed(game)} on.click={pass_year()}>
            "On to {game.year + 1}"<Icon name={icons.arrow_right}/>
          </button>
        </div>
      }
      <Beds/>
    </section>
    <div class="village"><VillageMap/></div>
    if not game.has_died_out() { <div class="requests"><Requests/></div> }
    <div class="history"><Diary/></div>
  </main>
}

fn pass_year() {
  for notice in notices_of(play.pass_year()) { toasts.show(notice) }
}

// If the news doesn't all fit, rosettes that were won come first, and the last notice counts the
// rest.
fn notices_of(news: [Event]) -> List<Text> {
  if news.size <= most_notices { return news.map(event_words) }
  chosen =
    news.sorted_by(event => event is not :won_rosette(_))[..most_notices - 1].map(event_words)
  chosen + ["And {news.size - chosen.size} more in the diary."]
}

fn has_crowded_bed(game: Game) -> Bool {
  game.beds.any((bed, plant) => plant.is_crowded() and game.can_lift(bed))
}

fn advice(game: Game) -> Str {
  if game.beds.any((_, plant) => plant.generation == 0) {
    "Gran's old rhubarb is yours now, and it's badly crowded. Lift it, cut it up, and share it until it grows in every garden in the village."
  } else if has_crowded_bed(game) {
    "A crowded crown gives half the stalks, and rot gets into it. It's time to divide."
  } else if game.beds.is_empty() {
    "Your beds are bare. A neighbor will bring you a piece when theirs is large enough, and isn't waiting for the show."
  } else if game.beds.all((_, plant) => plant.age == 0) {
    "Each piece will grow on from the shape that you cut. Give it a few years."
  } else {
    "Your rhubarb is filling out. You can lift a crown now, but a larger one makes more plants."
  }
}
