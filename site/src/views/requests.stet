// What the neighbors are asking for.
import icons { Icon }
import widgets/toasts
import ../rules/game { Game, stalks_per_pie }
import ../rules/village { Neighbor }
import ../state/cutting { Bench }
import ../state/play
import ./voices { occasion, plea }
import ./words { piece_letter, wish_words }

pub view Requests() {
  game = play.game

  <section aria-labelledby="requests-title">
    <h2 id="requests-title">"Over the fence"</h2>
    if game.wanting_plants.is_empty() {
      <p class="nobody">
        if game.bare_gardens().is_empty() {
          "Everyone has a plant of their own."
        } else {
          "Everyone who asked has a plant. Others will ask next spring."
        }
      </p>
    }
    <ul class="notes" tabindex="-1">
      for neighbor in game.wanting_plants {
        <li class="plant-note">
          <h3><Icon name={icons.sprout}/>{neighbor.title}</h3>
          <q>{plea(neighbor)}</q>
          <p class="terms"><small>"Wants a plant"</small><b>{wish_words(neighbor.wish)}</b></p>
        </li>
      }
      for neighbor in game.wanting_pies { <PieNote neighbor={neighbor}/> }
    </ul>
  </section>
}

view PieNote(neighbor: Neighbor) {
  fn bake() {
    thanks = "{neighbor.title} loved the pie. {reward(play.game, neighbor)}"
    if play.bake_for(neighbor) { toasts.show(thanks, kind: :success) }
  }

  shortfall = stalks_per_pie - play.game.stalks

  <li class="pie-note">
    <h3><Icon name={icons.cooking_pot}/>{neighbor.title}</h3>
    <q>{occasion(neighbor)}</q>
    <p class="terms">{reward(play.game, neighbor)}</p>
    <button
      class="small"
      aria-label="Bake a pie for {neighbor.title}"
      disabled={shortfall > 0}
      on.click={bake()}
    >
      if shortfall > 0 {
        "Pie: {shortfall.with_noun("stalk", "stalks")} short"
      } else {
        "Bake a pie, {stalks_per_pie} stalks"
      }
    </button>
  </li>
}

fn reward(game: Game, neighbor: Neighbor) -> Str {
  if game.would_grind_spade(neighbor) { return "He'll grind your spade for a fourth cut." }
  if game.bare_gardens().all(other => other == neighbor) { return "They'll raise a fork to Gran." }
  "They'll pass a plant on, once they have one to spare."
}

// The same wishes, beside the bench, each with the piece that will answer it.
pub view WishList(bench: Bench) {
  if play.game.wanting_plants.is_empty() { return }
  <section aria-labelledby="wishes-title">
    <h2 id="wishes-title">"Who wants a piece"</h2>
    <ul class="wishes">
      for neighbor in play.game.wanting_plants { <WishRow neighbor={neighbor} bench={bench}/> }
    </ul>
  </section>
}

view WishRow(neighbor: Neighbor, bench: Bench) {
  piece = if bench.division.cuts > 0 { bench.plan.find(:neighbor(neighbor)) } else { none }

  <li class.is-met={piece is not none}>
    <Icon name={if piece is none { icons.circle_dashed } else { icons.circle_check }}/>
    <strong>{neighbor.title}</strong>
    <span>{wish_words(neighbor.wish)}</span>
    if piece is some(index) { <b>"Gets {piece_letter(index)}"</b> }
  </li>
}
