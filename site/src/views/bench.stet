// The screen for dividing a lifted crown.
import icons { Icon }
import ../rules/sprouting { grams_to_sprout }
import ../state/cutting { Bench }
import ../state/play
import ./mat { Mat }
import ./piece_list { PieceList }
import ./requests { WishList }
import ./still_mat { SteadyList }
import ./words { unbroken }

pub view BenchScreen(bench: Bench) {
  fn put_back() {
    Window.focus("lift-{bench.bed}")
    cutting.put_back()
  }

  fn undo_cut() {
    cutting.undo_cut()
    if not cutting.can_undo { Window.focus("mat") }
  }

  <main class="bench">
    <section class="table" aria-label="Cutting">
      <div class="tools">
        <button class="on-dark" on.click={put_back()}>
          <Icon name={icons.arrow_left}/>"Put it back"
        </button>
        <p class="cuts-left">
          for cut in 0..play.game.cuts_allowed() {
            <span class.spent={cut >= cutting.cuts_left}><Icon name={icons.shovel}/></span>
          }
          "{cutting.cuts_left.with_noun("cut", "cuts")} left"
        </p>
        <button class="on-dark" disabled={not cutting.can_undo} on.click={undo_cut()}>
          <Icon name={icons.undo_2}/>"Undo cut"
        </button>
      </div>
      <Mat bench={bench}/>
      <p id="mat-hint" class="hint" class.is-slip={cutting.slip is not none} role="status">
        {hint(bench)}
      </p>
      <Legend/>
    </section>
    <SteadyList class="beside-mat">
      <WishList bench={cutting.preview else bench}/>
      <PieceList bench={cutting.preview else bench}/>
      <div class="finish">
        <button
          class="primary"
          disabled={bench.division.cuts == 0}
          on.click={cutting.plant_pieces()}
        >
          <Icon name={icons.sprout}/>"Plant the pieces"
        </button>
      </div>
    </SteadyList>
  </main>
}

fn hint(bench: Bench) -> Text {
  match cutting.slip {
    some(:too_short) => "Hold and drag, to draw a longer line."
    some(:missed) => "That line didn't part anything, so it cost no cut."
    some(:no_cuts_left) => "That's all your cuts. Undo one to try another line."
    none if cutting.stroke is not none => "A bud on the line will be destroyed."
      + if cutting.is_by_finger { "" } else { " Escape cancels." }
    none if bench.division.cuts == 0 => "Drag a line across the crown. Each piece needs a living bud joined to {unbroken("{grams_to_sprout} g of healthy root")}."
    none if cutting.cuts_left > 0 =>
      "The spade goes right through each piece that your line touches."
    none => "Check where each piece is going, and then plant them."
  }
}

view Legend() {
  <ul class="legend">
    <li><i class="swatch living"></i>"Living bud"</li>
    <li><i class="swatch dead"></i>"Dead bud"</li>
    <li><i class="swatch root"></i>"Healthy root"</li>
    <li><i class="swatch wood"></i>"Old wood"</li>
    <li><i class="swatch rot"></i>"Rot"</li>
  </ul>
}
