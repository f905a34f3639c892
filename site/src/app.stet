import widgets/dialog
import widgets/toasts
import ./art/crown_art { ArtSupplies }
import ./state/cutting
import ./views/bench { BenchScreen }
import ./views/garden { GardenScreen }
import ./views/masthead { Masthead }

view Page() {
  <div class="app light">
    <ArtSupplies/>
    <Masthead/>
    if cutting.bench is some(bench) {
      <BenchScreen bench={bench}/>
    } else {
      <GardenScreen/>
    }
    <dialog.ConfirmDialog/>
    <toasts.ToastList/>
  </div>
}
