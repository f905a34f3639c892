// The stalks and leaves of a plant, seen from the side. They rise from (0, 0).
import math { pi, tau }
import vectors { vec2 }
import ../rules/lattice { Spot }
import ../rules/plant { Plant }
import ../rules/sprouting { fed_buds }
import ./outline { Vec, noise, toward, xy }

data Stalk { foot: Vec, tip: Vec, tilt: F64, leaf_size: F64 }

// A heart with a ruffled edge, which joins its stalk at (0, 0) and points up.
fn leaf_outline() -> Text {
  points = List.filled_by(96, i => {
    turn = F64(i) / 96.0 * tau
    from_stalk = min(turn, tau - turn)
    notch = 1.0 - 0.62 * (-from_stalk * from_stalk * 9.0).exp()
    point = 1.0 + 0.28 * (-(pi - from_stalk).powi(2) * 5.0).exp()
    ruffle = 1.0 + 0.05 * (turn * 13.0).sin() + 0.035 * (turn * 7.0 + 1.0).sin()
    vec2(0.0, -15.0) + toward(turn + pi / 2.0) * (38.0 * notch * point * ruffle)
  })

  "M{points.map(xy).join("L")}Z"
}

live leaf = leaf_outline()

// A plant shows the stalks that it will give, or in its first year a small one for each bud.
fn stalks_of(plant: Plant) -> List<Stalk> {
  count = if plant.age == 0 { fed_buds(plant.crown).size } else { plant.stalks() }
  vigor = if plant.age == 0 { 0.45 } else { min(0.62 + 0.14 * F64(plant.age), 1.0) }
  leafiness = if plant.is_crowded() { 0.66 } else { 0.8 }
  stalks = List.filled_by(count, i => {
    chance = Spot { column: 2 * i, row: 2 * plant.crown.cells.size }
    across = (F64(i) + 0.5) / F64(count) * 2.0 - 1.0
    tilt = across * 0.85 + (noise(chance, 1) - 0.5) * 0.2
    row_length = if i % 2 == 0 { 118.0 } else { 76.0 }
    length = vigor * (row_length + 22.0 * noise(chance, 2)) * (1.0 - 0.2 * tilt.abs())
    foot = vec2(across * 18.0 * vigor, 0.0)
    leaf_size = vigor * (leafiness + 0.18 * noise(chance, 3))
    Stalk { foot, tip: foot + toward(tilt - pi / 2.0) * length, tilt, leaf_size }
  })

  stalks.sorted_by(stalk => stalk.tip.y.to_int_clamped())
}

pub view Foliage(plant: Plant) {
  live stalks = stalks_of(plant)

  <g class="foliage" class.is-crowded={plant.is_crowded()}>
    for i, stalk in @stalks key i {
      bend = vec2(stalk.foot.x + (stalk.tip.x - stalk.foot.x) * 0.15, stalk.tip.y * 0.6)
      // A stalk starts underground, behind the crown.
      <path class="stalk" d="M{stalk.foot.x * 0.2} 36L{xy(stalk.foot)}Q{xy(bend)} {xy(stalk.tip)}"/>
      <path class="shine" d="M{xy(stalk.foot)}Q{xy(bend)} {xy(stalk.tip)}"/>
    }
    for i, stalk in @stalks key i {
      turn = (stalk.tilt * 1.35).to_degrees()
      <g
        class="blade"
        transform="translate({xy(stalk.tip)}) rotate({turn}) scale({stalk.leaf_size})"
      >
        <path class="green" d={@leaf}/>
        <path
          class="veins"
          d="M0 0V-54M0 0Q-8-22-22-38M0 0Q8-22 22-38M0 0Q-16-8-31-14M0 0Q16-8 31-14M0 0Q-12 0-22 9M0 0Q12 0 22 9"
        />
      </g>
    }
  </g>
}
