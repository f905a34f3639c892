// The title, and the figures that matter on every screen.
import ../rules/village { Neighbor }
import ../state/play

pub view Masthead() {
  game = play.game

  <header>
    <h1>"Dividing the "<em>"Rhubarb"</em></h1>
    <dl>
      <div><dt>"Spring"</dt><dd>"{game.year}"</dd></div>
      <div><dt>"Gardens"</dt><dd>"{game.gardens.size} of {Neighbor.all.size}"</dd></div>
      <div><dt>"Stalks"</dt><dd>"{game.stalks}"</dd></div>
    </dl>
  </header>
}
