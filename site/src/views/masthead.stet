// The title, and the figures that matter on every screen.
import icons { Icon }
import ../rules/village { Neighbor }
import ../state/play
import ./help { Help }

pub view Masthead() {
  var shows_help = false

  game = play.game

  <header id="top">
    <h1>"Dividing the "<em>"Rhubarb"</em></h1>
    <dl>
      <div><dt>"Spring"</dt><dd>"{game.year}"</dd></div>
      <div><dt>"Gardens"</dt><dd>"{game.gardens.size} of {Neighbor.all.size}"</dd></div>
      <div><dt>"Stalks"</dt><dd>"{game.stalks}"</dd></div>
    </dl>
    <div class="menu">
      <button class="ghost" on.click={@shows_help = true}>
        <Icon name={icons.book_open}/>"How to play"
      </button>
      <button
        class="ghost icon"
        aria-label="Start over"
        data-tip="Start over"
        on.click={await play.ask_to_start_over()}
      >
        <Icon name={icons.rotate_ccw}/>
      </button>
    </div>
  </header>
  if @shows_help { <Help on.close={@shows_help = false}/> }
}
