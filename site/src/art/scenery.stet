// The parts of the village map that never change.
import ../rules/lattice { Point }

const lanes = "M-10 362Q150 335 335 350T580 312Q690 290 810 320M335 350Q350 230 330 140T345-10M335 350Q370 470 385 630M372 500Q470 490 560 470T700 455Q760 450 810 470M700 302Q765 200 770 120M338 205Q200 215 160 200T-10 205"

const river = "M520-10Q590 90 555 190T585 340T570 500T610 630"

const trees = [
  (28, 40), (58, 28), (165, 48), (195, 66), (228, 40), (268, 26), (30, 450), (32, 590), (196, 590),
  (205, 505), (500, 150), (490, 24), (620, 40), (625, 135), (600, 258), (520, 370), (762, 385),
  (770, 250), (632, 565), (400, 165), (168, 140), (24, 150), (412, 526), (778, 30),
]

pub view Scenery() {
  <g aria-hidden="true">
    <rect class="meadow" width="800" height="620"/>
    <path class="field" d="M0 0H320L312 88Q150 70 0 78Z"/>
    <path class="field ploughed" d="M600 0H800V165Q700 185 598 165Q612 80 580 0Z"/>
    <path class="field" d="M0 478Q120 470 350 492L368 620H0Z"/>
    <path class="river" d={river}/>
    <path class="ripple" d={river}/>
    <path class="verge" d={lanes}/>
    <path class="lane" d={lanes}/>
    <path class="rails" d="M640 630Q720 585 810 578"/>
    <ellipse class="green" cx="338" cy="349" rx="44" ry="30"/>
    <ellipse class="pond" cx="344" cy="352" rx="18" ry="10"/>
    <path class="bridge" d="M556 304l44-11M562 329l44-11M548 460l44-9M553 484l44-9"/>
    <path class="church" d="M278 128V84l9-24l9 24v22h20v22Z"/>
    for (x, y) in trees key (x, y) {
      <g transform="translate({x} {y})">
        <path class="trunk" d="M0 4V17"/>
        <path class="tree" d="M-9 8a8 8 0 0 1-2-14a11 11 0 0 1 22 0a8 8 0 0 1-2 14Z"/>
      </g>
    }
  </g>
}

// A house, with its garden on the right. Its roof is red once rhubarb grows there.
pub view House(at: Point, name: Str, has_rhubarb: Bool) {
  <g class="house" class.has-rhubarb={has_rhubarb} transform="translate({at.x} {at.y})">
    <rect class="wall" x="-36" y="-10" width="36" height="24"/>
    <path class="roof" d="M-41-9l10-18h17v-6h6v6h3l10 18Z"/>
    <path class="door" d="M-14 14V0h8v14ZM-30-2h9v8h-9Z"/>
    <ellipse class="plot" cx="22" cy="10" rx="18" ry="7"/>
    if has_rhubarb {
      <g transform="translate(22 10)">
        <g class="clump">
          <path class="stems" d="M0 0V-20M-2 0Q-4-9-11-13M2 0Q4-9 11-13"/>
          <circle cx="-13" cy="-17" r="8"/><circle cx="13" cy="-17" r="8"/><circle cy="-26" r="9"/>
        </g>
      </g>
    }
    <text y="35">{name}</text>
  </g>
}
