import ./art/crown_art { ArtSupplies }
import ./state/cutting
import ./views/bench { BenchScreen }

view Page() {
  <div class="app light">
    <ArtSupplies/>
    <header><h1>"Dividing the Rhubarb"</h1></header>
    if cutting.bench is some(bench) {
      <BenchScreen bench={bench}/>
    } else {
      <button on.click={cutting.lift(1)}>"Lift the middle bed"</button>
    }
  </div>
}
