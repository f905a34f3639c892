// What has happened, newest first.
import ../rules/game { Event }
import ../state/play
import ./words { bed_name, shortfall_words }

pub view Diary() {
  entries = play.game.diary
  years = Set.of(entries.map(entry => entry.year)).into_list().reversed()

  <section aria-labelledby="diary-title">
    <h2 id="diary-title">"Garden diary"</h2>
    <ol class="diary">
      for year in years {
        <li>
          <b>"{year}"</b>
          <p>{entries.filter(it => it.year == year).map(it => event_words(it.event)).join(" ")}</p>
        </li>
      }
    </ol>
  </section>
}

pub fn event_words(event: Event) -> Text {
  match event {
    :inherited => "Gran left you her cottage, her spade and her rhubarb."
    :divided(pieces, 0) => "{division_words(pieces)}, and spared every living bud."
    :divided(pieces, lost) => "{division_words(pieces)}, and lost {lost.with_noun("bud", "buds")}."
    :gave(to) => "{to.title} planted a piece."
    :passed_on(from, to) => "{from.title} passed a piece on to {to.title}."
    :gave_back(from) => "{from.title} saw your bare beds, and brought a piece back."
    :baked(who) => "You baked {who.title} a pie."
    :died_at_home(bed) => "The crown in your {bed_name(bed)} died of age and rot."
    :died_away(owner) => "{owner.title} lost their plant to age and rot."
    :won_rosette(who) => "Your gift to {who.title} won a rosette at the show."
    :missed_rosette(who, marks) =>
      "Your gift to {who.title} missed a rosette at the show, with {shortfall_words(marks)}."
  }
}

// Crumbs aren't counted among the pieces.
fn division_words(pieces: Int) -> Text {
  match pieces {
    0 => "You cut a crown into crumbs"
    1 => "You trimmed a crown"
    else => "You cut a crown into {pieces} pieces"
  }
}
