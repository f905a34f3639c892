// The two ways that a game can end.
import ../rules/game { first_year }
import ../rules/spread { Spread }
import ../state/play
import ./words { rosette_words }

pub view Ending() {
  game = play.game

  if game.has_died_out() {
    <section class="ending lost">
      <div>
        <h2>"The last of Gran's rhubarb is gone"</h2>
        <p>"She always said that the way to keep a plant is to give it away."</p>
      </div>
      <button on.click={play.begin_again()}>"Begin with a new clump"</button>
    </section>
  } else if game.finished_in is some(year) {
    years = year - first_year
    <section class="ending">
      <div>
        <h2>"Rhubarb in every garden!"</h2>
        <p>
          "It took {years.with_noun("year", "years")}. {verdict(years)} "
          "Some of it is now {Spread.of(game).generations.with_noun("division", "divisions")} away from her clump. "
          "Your gifts have won {rosette_words(game.rosettes.size)}. "
          "You can garden on for as long as you like."
        </p>
      </div>
      <button on.click={await play.ask_to_start_over()}>"Begin with a new clump"</button>
    </section>
  }
}

table verdict(years: Int) -> Str {
  0..=7  => "Even Gran couldn't have done it faster."
  8..=12 => "Gran would have been proud."
  else   => "Gran never hurried either."
}
