// The crown that's lifted, if there is one. Nothing here is saved until its pieces are planted.
import extra/undo
import ../rules/blade { Stroke }
import ../rules/division { Division }
import ../rules/game { Bed }
import ../rules/lattice { Point }
import ../rules/replanting { Home, suggest_homes }
import ../rules/wishes { Appraisal }
import ./play

// Anything shorter than this was a click, and its direction would be an accident.
const shortest_stroke = 25.0

// `appraisals` and `plan` each have an entry for each piece.
pub data Bench { bed: Bed, division: Division, appraisals: List<Appraisal>, plan: List<Home> }

pub type Slip = too_short | missed | no_cuts_left

pub var bench: Bench? = none
var history = undo.History<Bench>.new()

// The line that's being drawn.
pub var stroke: Stroke? = none

// Why the last try didn't make a cut.
pub var slip: Slip? = none

// What the bench would hold if the line were let go now.
pub live preview = bench_after(@bench, @stroke)

pub live cuts_left = play.game.cuts_allowed() - (@bench?.division.cuts else 0)
pub live can_undo = @history.can_undo()

fn bench_with(bed: Bed, division: Division) -> Bench {
  appraisals = division.pieces.map(piece => Appraisal.of(piece.crown))
  Bench { bed, division, appraisals, plan: suggest_homes(play.game, bed, appraisals) }
}

fn bench_after(before: Bench?, drawn: Stroke?) -> Bench? {
  (now, line) = (try before, try drawn)
  if line.length() < shortest_stroke { return none }
  bench_with(now.bed, try now.division.after(line))
}

pub fn lift(bed: Bed) {
  if not play.game.can_lift(bed) { return }
  put_back()
  @bench = bench_with(bed, Division(play.game.beds[bed].crown))
}

pub fn put_back() {
  (@bench, @stroke, @slip) = (none, none, none)
  @history.clear()
}

pub fn start_stroke(at: Point) {
  if @cuts_left == 0 {
    @slip = :no_cuts_left
  } else {
    (@stroke, @slip) = (Stroke { from: at, to: at }, none)
  }
}

pub fn move_stroke(to: Point) {
  if edit @stroke is some(line) { line.to = to }
}

pub fn cancel_stroke() { @stroke = none }

pub fn finish_stroke() {
  line = @stroke.take() else return
  before = @bench else return
  var next = bench_after(before, line) else {
    @slip = if line.length() < shortest_stroke { :too_short } else { :missed }
    return
  }

  next.division.spread_out()
  @history.record(before)
  @bench = next
}

pub fn undo_cut() {
  (@stroke, @slip) = (none, none)
  if edit @bench is some(now) { @history.undo(edit now) }
}
