// Your three beds, cut away to show each crown under its leaves.
import icons { Icon }
import ../art/crown_art { CrownArt }
import ../art/foliage { Foliage }
import ../art/frame { Frame }
import ../rules/game { Bed, bed_count }
import ../rules/plant { Plant }
import ../rules/wishes { Appraisal }
import ../state/cutting
import ../state/play
import ./look_ahead { LookAhead }
import ./words { Contents, bed_name, weight }

pub view Beds() {
  <ul class="beds" aria-label="Your beds">
    for bed in 0..bed_count { <BedPlot bed={bed} plant={play.game.beds.get(bed)}/> }
  </ul>
}

view BedPlot(bed: Bed, plant: Plant?) {
  <li class="bed">
    <svg viewBox="0 -25 300 440" aria-hidden="true">
      for post in 0..10 {
        <path class="fence" d="M{post * 30 + 2} 195V112l13-14l13 14V195Z"/>
      }
      <path class="soil" d="M-2 190Q40 176 80 183T150 179T225 182T302 190V422H-2Z"/>
      if plant is some(growing) {
        frame = Frame.around(growing.crown, 1.05, 470.0).hung_from_top_of(growing.crown)
        <g transform="translate(150 186)"><Foliage key={play.game.year} plant={growing}/></g>
        <svg x="30" y="176" width="240" height="240" viewBox={frame.view_box()} class="underground">
          <CrownArt crown={growing.crown}/>
        </svg>
      } else {
        <path class="marker" d="M147 188V150h-22v-26h50v26h-22v38Z"/>
      }
    </svg>
    <div class="caption">
      if plant is some(growing) {
        <Caption bed={bed} plant={growing}/>
      } else {
        <h3>"Bare soil"</h3>
        <p>"There's room here for a piece."</p>
      }
    </div>
  </li>
}

view Caption(bed: Bed, plant: Plant) {
  var is_looking = false
  live appraisal = Appraisal.of(plant.crown)

  <h3>"{condition(plant)}, "<span class="unbroken">{weight(@appraisal.grams)}</span></h3>
  <p>
    <Contents piece={@appraisal}/>
    <br/>
    if plant.age == 0 {
      "No picking this year"
    } else {
      "{plant.stalks().with_noun("stalk", "stalks")} to come"
    }
  </p>
  <div class="moves">
    if play.game.can_lift(bed) {
      <button
        class={if plant.is_crowded() { "primary" } else { "on-dark" }}
        id="lift-{bed}"
        aria-label="Lift the {bed_name(bed)}"
        on.click={cutting.lift(bed)}
      >
        <Icon name={icons.shovel}/>"Lift"
      </button>
    }
    <button
      class="on-dark look"
      aria-label="Look ahead at the {bed_name(bed)}"
      on.click={@is_looking = true}
    >
      "Look ahead"
    </button>
  </div>
  if @is_looking {
    <LookAhead name="the {bed_name(bed)}" plant={plant} on.close={@is_looking = false}/>
  }
}

fn condition(plant: Plant) -> Str {
  if plant.age == 0 { return "Just in" }
  if plant.is_crowded() { "Crowded" } else { "Growing" }
}
