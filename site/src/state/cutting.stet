// The crown that's lifted, if there is one. Nothing here is saved until its pieces are planted.
import extra/undo
import widgets/dialog
import widgets/toasts
import ../rules/blade { Stroke }
import ../rules/division { Division }
import ../rules/game { Bed }
import ../rules/lattice { Point }
import ../rules/replanting { Home, homes_for, leaves_you_a_plant, redirect, suggest_homes }
import ../rules/wishes { Appraisal }
import ./play

// Anything shorter than this was a click, and its direction would be an accident.
const shortest_stroke = 25.0

// `appraisals` and `plan` each have an entry for each piece.
pub data Bench { bed: Bed, division: Division, appraisals: List<Appraisal>, plan: List<Home> }

pub type Slip = too_short | missed | no_cuts_left

pub var bench: Bench? = none
var history = undo.History<Bench>.new()

// The line that's being drawn.
pub var stroke: Stroke? = none

// Why the last try didn't make a cut.
pub var slip: Slip? = none

// What the bench would hold if the line were let go now.
pub live preview = bench_after(@bench, @stroke)

pub live cuts_left = play.game.cuts_allowed() - (@bench?.division.cuts else 0)
pub live can_undo = @history.can_undo()

fn bench_with(bed: Bed, division: Division) -> Bench {
  appraisals = division.pieces.map(piece => Appraisal.of(piece.crown))
  Bench { bed, division, appraisals, plan: suggest_homes(play.game, bed, appraisals) }
}

fn bench_after(before: Bench?, drawn: Stroke?) -> Bench? {
  (now, line) = (try before, try drawn)
  if line.length() < shortest_stroke { return none }
  bench_with(now.bed, try now.division.after(line))
}

pub fn lift(bed: Bed) {
  if not play.game.can_lift(bed) { return }
  put_back()
  @bench = bench_with(bed, Division(play.game.beds[bed].crown))
}

pub fn put_back() {
  (@bench, @stroke, @slip) = (none, none, none)
  @history.clear()
}

// Another tab has played on, so this crown may no longer be there to cut.
pub fn abandon() {
  if @bench is none { return }
  put_back()
  toasts.show("The garden changed in another tab, so the crown was put back.")
}

pub fn start_stroke(at: Point) {
  if @cuts_left == 0 {
    @slip = :no_cuts_left
  } else {
    (@stroke, @slip) = (Stroke { from: at, to: at }, none)
  }
}

pub fn move_stroke(to: Point) {
  if edit @stroke is some(line) { line.to = to }
}

pub fn cancel_stroke() { @stroke = none }

pub fn finish_stroke() {
  line = @stroke.take() else return
  before = @bench else return
  var next = bench_after(before, line) else {
    @slip = if line.length() < shortest_stroke { :too_short } else { :missed }
    return
  }

  next.division.spread_out()
  @history.record(before)
  @bench = next
}

pub fn undo_cut() {
  (@stroke, @slip) = (none, none)
  if edit @bench is some(now) { @history.undo(edit now) }
}

pub fn Bench.options(self) -> List<List<Home>> {
  @appraisals.map(piece => homes_for(play.game, @bed, piece))
}

pub fn send_piece(piece: Size, home: Home) {
  options = @bench?.options() else return
  if edit @bench is some(now) { redirect(edit now.plan, piece, home, options) }
}

pub action plant_pieces() {
  skip if running

  done = copy (@bench else return)
  if not leaves_you_a_plant(play.game, done.plan) {
    is_sure = await confirm_keeping_none(done.plan)
    if not is_sure or @bench is none { return }
  }

  put_back()
  play.replant(done.bed, done.division, done.plan) catch _ {
    toasts.show("The garden changed in another tab, so nothing was planted.", kind: :error)
  }

  Window.focus("next-year")
  Window.scroll_to("top")
}

fn confirm_keeping_none(plan: [Home]) -> Bool {
  is_the_last = play.game.gardens.is_empty() and plan.all(home => home is :compost)
  detail = if is_the_last {
    "It grows nowhere else, so this will be the end of Gran's rhubarb."
  } else {
    "You'll have no rhubarb until a neighbor can spare you a piece."
  }

  await dialog.confirm(
    "Keep none for yourself?",
    detail: detail,
    accept: "Keep none",
    is_destructive: true,
  )
}
