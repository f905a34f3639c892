import widgets/dialog
import widgets/toasts
import widgets/tooltips
import ./art/crown_art { ArtSupplies }
import ./state/cutting
import ./state/play
import ./views/bench { BenchScreen }
import ./views/garden { GardenScreen }
import ./views/masthead { Masthead }

// The saved game changes only by a year, a planting, a pie or a fresh start, so no other handler
// can go around their rules.
claim never uses Storage.set except [
  play.pass_year,
  play.replant,
  play.bake_for,
  play.begin_again,
  play.start_over,
]

// A game whose rhubarb still grows isn't thrown away until the player has said yes.
claim before play.start_over() { dialog.confirm returned true }

view Page() {
  <div class="app light">
    <ArtSupplies/>
    <Masthead/>
    if cutting.bench is some(bench) {
      <BenchScreen bench={bench}/>
    } else {
      <GardenScreen/>
    }
    <dialog.ConfirmDialog/>
    <toasts.ToastList/>
    <tooltips.Tooltips/>
  </div>
}
