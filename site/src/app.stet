import ./art/crown_art { ArtSupplies, CrownArt }
import ./art/crown_shapes { Frame }
import ./rules/game { Game }

view Page() {
  <main class="light">
    <ArtSupplies/>
    for seed in 1..=12 {
      crown = Game(seed).beds[1].crown
      <svg
        width="310"
        viewBox={Frame.around(crown, 1.3, 400.0).view_box()}
        role="img"
        aria-label="A crown"
      >
        <CrownArt crown={crown}/>
      </svg>
    }
  </main>
}
