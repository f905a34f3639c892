// A look over one neighbor's fence.
import icons { Icon }
import widgets/dialog
import ../art/crown_art { CrownArt }
import ../art/frame { Frame }
import ../rules/game { Game, Garden }
import ../rules/tending { grams_to_share }
import ../rules/thriving { springs_until_show }
import ../rules/village { Neighbor }
import ../rules/wishes { Appraisal }
import ../state/play
import ./voices { plea }
import ./words { Contents, rosette_words, weight, wish_words }

pub view Visit(neighbor: Neighbor, on.close) {
  game = play.game

  <dialog.Dialog aria-label={neighbor.title} on.close={on.close()}>
    <div class="visit">
      <h2>{neighbor.title}</h2>
      <p class="muted">"{neighbor.meters_from_cottage().with_commas()} m from Gran's cottage"</p>
      if game.gardens.get(neighbor) is some(garden) {
        <TheirPlant garden={garden}/>
      } else {
        <q>{plea(neighbor)}</q>
        <p>
          if game.wanting_plants.has(neighbor) { "Asking now: " } else { "Will ask one day: " }
          <strong>{wish_words(neighbor.wish)}</strong>
        </p>
      }
      if game.rosettes.has(neighbor) {
        <p class="rosettes">
          <Icon name={icons.award}/>
          "Has won {rosette_words(game.rosettes_of(neighbor))} at the show."
        </p>
      }
      if game.plants_owed_by(neighbor) > 0 and not game.bare_gardens().is_empty() {
        <p class="debt">{debt_words(game, neighbor)}</p>
      }
      <button on.click={on.close()}>"Close"</button>
    </div>
  </dialog.Dialog>
}

fn debt_words(game: Game, neighbor: Neighbor) -> Text {
  (owed, crown) = (game.plants_owed_by(neighbor), "a crown of {weight(grams_to_share)}")
  if owed > 1 {
    return "Owes {owed} plants, and will pass on one a spring, each from {crown}."
  }

  reason = if game.keen.has(neighbor) { "Has had your pie" } else { "Owes a plant for a rosette" }
  "{reason}, and will pass a piece on from {crown}."
}

view TheirPlant(garden: Garden) {
  crown = garden.plant.crown

  <svg viewBox={Frame.around(crown, 1.3, 400.0).view_box()} role="img" aria-label="Their crown">
    <CrownArt crown={crown}/>
  </svg>
  <p><strong>{weight(crown.grams())}</strong>" · "<Contents piece={Appraisal.of(crown)}/></p>
  <p>
    if garden.giver is some(giver) { "{giver.title} gave it" } else { "You gave it" }
    " in {garden.since}. It's {garden.plant.generation.with_noun("division", "divisions")} away from Gran's clump."
  </p>
  if garden.awaits_show(play.game.year) {
    <p class="due">
      "It's due to be judged in {garden.since + springs_until_show}, and will be left whole until then."
    </p>
  }
}
