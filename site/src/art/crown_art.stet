// Draws a crown, or a piece of one, inside an <svg>.
import ../rules/blade { Stroke, bud_radius }
import ../rules/crown { Bud, Crown }
import ../rules/lattice { Spot }
import ./crown_shapes { Shapes, thickness }
import ./outline { loops_around, noise, path_of }

// The page draws this once, and the style sheet refers to what's in it.
pub view ArtSupplies() {
  <svg class="supplies" aria-hidden="true">
    <filter
      id="lumpy"
      x="-5%"
      y="-5%"
      width="110%"
      height="110%"
      color-interpolation-filters="sRGB"
    >
      // Dark parts sink and the edge rounds off, and then all of that is lit from the top left.
      <feColorMatrix in="SourceGraphic" type="luminanceToAlpha"/>
      <feGaussianBlur stdDeviation="5" result="relief"/>
      <feTurbulence type="turbulence" baseFrequency="0.022" numOctaves="4" seed="4" result="bumps"/>
      <feComposite in="bumps" in2="relief" operator="arithmetic" k2="0.3" k3="1.1" result="height"/>
      <feDiffuseLighting in="height" surfaceScale="26" diffuseConstant="1.25" result="light">
        <feDistantLight azimuth="245" elevation="56"/>
      </feDiffuseLighting>
      <feComposite in="light" in2="SourceGraphic" operator="arithmetic" k1="0.8" k3="0.2"/>
      <feComposite in2="SourceAlpha" operator="in"/>
    </filter>
    <radialGradient id="bud" cx="0.38" cy="0.3" r="0.75">
      <stop offset="0" stop-color="#ff9fb0"/>
      <stop offset="0.45" stop-color="#e5274f"/>
      <stop offset="1" stop-color="#8c0f2e"/>
    </radialGradient>
  </svg>
}

pub view CrownArt(crown: Crown, faces: [Stroke] = []) {
  live shapes = Shapes.of(crown, faces)

  <g class="crown">
    <path class="trailing-roots" d={@shapes.trailing_roots}/>
    <path class="underside" d={@shapes.body} transform="translate(0 {thickness})"/>
    <path class="underside" d={@shapes.body} transform="translate(0 {thickness / 2.0})"/>
    <path class="cut-root" d={@shapes.cut_root}/>
    <path class="cut-wood" d={@shapes.cut_wood}/>
    <path class="cut-rot" d={@shapes.cut_rot}/>
    <g class="flesh">
      <path class="root" d={@shapes.body}/>
      for age, ring in @shapes.rings key age { <path class="ring" d={ring}/> }
      <path class="wood" d={@shapes.wood}/>
      <path class="rot" d={@shapes.rot}/>
    </g>
    for spot, bud in crown.buds { <BudArt spot={spot} bud={bud}/> }
  </g>
}

// Just the edge of a crown, to lay over the picture of what it will become.
pub view OutlineArt(crown: Crown, faces: [Stroke]) {
  live edge = path_of(loops_around(Set.of(crown.spots()), faces))

  <path class="outline-shadow" d={@edge}/>
  <path class="outline" d={@edge}/>
}

pub view BudArt(spot: Spot, bud: Bud) {
  at = spot.center()
  size = F64(bud_radius) / 12.0
  lean = (noise(spot, 1) - 0.5) * 70.0

  <g class="bud bud-{bud.name}" transform="translate({at.x} {at.y}) scale({size}) rotate({lean})">
    <circle class="collar" cy="1" r="13"/>
    <path class="bulb" d="M0 12C-15 12-14-5 0-15C14-5 15 12 0 12Z"/>
    <path class="leaf" d="M0-14Q-5-6 0 1Q5-6 0-14Z"/>
    <path class="scales" d="M-4-10Q-5 2 4 11M4-10Q5-3 0 4M-10 2Q-5 5-3 11M10 2Q7 5 5 10"/>
  </g>
}
