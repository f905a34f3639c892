// A plant's next three springs, if it's left whole.
import widgets/dialog
import ../art/crown_art { CrownArt, OutlineArt }
import ../art/frame { Frame }
import ../rules/blade { Stroke }
import ../rules/forecast { look_ahead, springs_ahead }
import ../rules/plant { Plant }
import ../rules/wishes { Appraisal }
import ../state/play
import ./words { weight }

// A piece has `faces`, so that its outline is straight where it was cut.
pub view LookAhead(name: Str, plant: Plant, faces: [Stroke] = [], on.close) {
  live springs = look_ahead(plant, play.game)

  // A crown never loses a cell, so the frame that holds the last one holds them all.
  live frame = Frame.around((@springs.last() else plant).crown, 1.2, 300.0)

  <dialog.Dialog class="look-ahead" aria-labelledby="look-ahead-title" on.close={on.close()}>
    <h2 id="look-ahead-title" tabindex="-1" autofocus>"Looking ahead: {name}"</h2>
    if not @springs.is_empty() {
      <p class="muted">
        "This is how it will grow if it's left whole. The dashed line is its shape today."
      </p>
    }
    <ol>
      for i, later in @springs key i {
        year = play.game.year + 1 + i
        <li class="spring">
          <h3>"{year}"</h3>
          <svg viewBox={@frame.view_box()} role="img" aria-label="The crown in {year}">
            <CrownArt crown={later.crown}/>
            <OutlineArt crown={plant.crown} faces={faces}/>
          </svg>
          <Figures plant={later}/>
        </li>
      }
      if @springs.size < springs_ahead {
        <li class="death">"It dies in {play.game.year + 1 + @springs.size}, of age and rot."</li>
      }
    </ol>
    <button on.click={on.close()}>"Close"</button>
  </dialog.Dialog>
}

view Figures(plant: Plant) {
  live appraisal = Appraisal.of(plant.crown)

  starved = @appraisal.starved_buds()

  <dl>
    <dt>"Weight"</dt><dd>{weight(@appraisal.grams)}</dd>
    <dt>"Buds"</dt><dd>"{@appraisal.fed_buds}"</dd>
    if starved > 0 { <dt>"Starved buds"</dt><dd>"{starved}"</dd> }
    <dt>"Wood"</dt><dd>{weight(@appraisal.wood_grams)}</dd>
    <dt>"Rot"</dt><dd>{weight(@appraisal.rot_grams)}</dd>
    <dt>"Stalks in your bed"</dt><dd>"{plant.stalks()}"</dd>
  </dl>
}
