// What has happened, newest first.
import ../state/play
import ./words { event_words }

pub view Diary() {
  entries = play.game.diary
  years = Set.of(entries.map(entry => entry.year)).into_list().reversed()

  <section aria-labelledby="diary-title">
    <h2 id="diary-title">"Garden diary"</h2>
    <ol class="diary">
      for year in years {
        <li>
          <b>"{year}"</b>
          <p>{entries.filter(it => it.year == year).map(it => event_words(it.event)).join(" ")}</p>
        </li>
      }
    </ol>
  </section>
}
