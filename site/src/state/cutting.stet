// The crown that's lifted, if there is one. Nothing here is saved until its pieces are planted.
import router
import extra/undo
import widgets/dialog
import widgets/toasts
import ../rules/blade { Stroke }
import ../rules/division { Division }
import ../rules/forecast { Outlook, outlook_for }
import ../rules/game { Bed }
import ../rules/homes { Home, homes_for, leaves_you_a_plant }
import ../rules/lattice { Point }
import ../rules/picks { Pick, add_pick, follow, still_standing }
import ../rules/plant { Plant }
import ../rules/suggestion { suggest_homes }
import ../rules/wishes { Appraisal }
import ./play

// Anything shorter than this was a click, and its direction would be an accident.
const shortest_stroke = 25.0

// "Undo cut" puts all of this back.
data Lifted { bed: Bed, division: Division, picks: List<Pick> = [] }

// Each list has an entry for each piece.
pub data Bench {
  bed: Bed,
  division: Division,
  appraisals: List<Appraisal>,
  options: List<List<Home>>,
  plan: List<Home>,
}

// A piece as it would be planted, and how it will do.
pub data Prospect { plant: Plant, outlook: Outlook }

pub type Slip = too_short | missed | no_cuts_left

var lifted: Lifted? = none
var history = undo.History<Lifted>.new()

pub live bench = @lifted.map(it => bench_with(it))

// There's one of these for each piece that will sprout. They take too long to work out while
// aiming, so they go by the cuts that have been made.
pub live prospects = prospects_for(@cuts_made)

// This leaves out the picks, so that making one doesn't work out the prospects again.
live cuts_made = @lifted.map(it => (it.bed, it.division))

// The line that's being drawn.
pub var stroke: Stroke? = none

// Whether that line was begun by a finger, which has no Escape key to hand.
pub var is_by_finger = false

// Why the last try didn't make a cut.
pub var slip: Slip? = none

// What the bench would hold if the line were let go now.
pub live preview = after_cut(@lifted, @stroke).map(it => bench_with(it))

pub live cuts_left = play.game.cuts_allowed() - (@lifted?.division.cuts else 0)
pub live can_undo = @history.can_undo()

task guard_cuts {
  run while @can_undo

  await router.ask_before_leaving("Your cuts haven't been planted. Leave them?")
}

fn bench_with(now: Lifted) -> Bench {
  pieces = now.division.pieces.map(piece => piece.crown)
  appraisals = pieces.map(piece => Appraisal.of(piece))
  options = appraisals.map(piece => homes_for(play.game, now.bed, piece))
  var plan = suggest_homes(play.game, now.bed, appraisals)
  follow(edit plan, now.picks, pieces, options)
  Bench { bed: now.bed, division: now.division, appraisals, options, plan }
}

fn prospects_for(on_bench: (Bed, Division)?) -> List<Prospect> {
  (bed, division) = on_bench else return []
  parent = play.game.beds.get(bed) else return []
  division.pieces.filter_map(piece => {
    plant = try Plant.from_piece(piece.crown, parent.generation + 1)
    some(Prospect { plant, outlook: outlook_for(plant, play.game) })
  })
}

fn after_cut(before: Lifted?, drawn: Stroke?) -> Lifted? {
  (now, line) = (try before, try drawn)
  if line.length() < shortest_stroke { return none }
  var division = try now.division.after(line)
  division.sweep()
  Lifted { bed: now.bed, division, picks: still_standing(now.picks) }
}

pub fn lift(bed: Bed) {
  if not play.game.can_lift(bed) { return }
  put_back()
  @lifted = Lifted { bed, division: Division(play.game.beds[bed].crown) }
}

pub fn put_back() {
  (@lifted, @stroke, @slip) = (none, none, none)
  @history.clear()
}

// Another tab has played on, so this crown may no longer be there to cut.
pub fn check_crown() {
  now = @lifted else return
  if play.game.can_lift(now.bed) and play.game.beds[now.bed].crown == now.division.whole.value {
    return
  }

  put_back()
  Window.focus("garden")
  toasts.show("The garden changed in another tab, so the crown was put back.")
}

pub fn start_stroke(at: Point, by_finger: Bool = false) {
  if @cuts_left == 0 {
    @slip = :no_cuts_left
  } else {
    (@stroke, @slip, @is_by_finger) = (Stroke { from: at, to: at }, none, by_finger)
  }
}

pub fn move_stroke(to: Point) {
  if edit @stroke is some(line) { line.to = to }
}

pub fn cancel_stroke() { @stroke = none }

pub fn finish_stroke() {
  line = @stroke.take() else return
  before = @lifted else return
  var next = after_cut(before, line) else {
    @slip = if line.length() < shortest_stroke { :too_short } else { :missed }
    return
  }

  next.division.spread_out()
  @history.record(before)
  @lifted = next
}

pub fn undo_cut() {
  (@stroke, @slip) = (none, none)
  if edit @lifted is some(now) { @history.undo(edit now) }
}

pub fn pick_home(piece: Size, home: Home) {
  if edit @lifted is some(now) {
    add_pick(edit now.picks, Pick { piece: now.division.pieces[piece].crown, home })
  }
}

pub action plant_pieces() {
  skip if running

  done = copy (@bench else return)
  if not leaves_you_a_plant(play.game, done.plan) {
    is_sure = await confirm_keeping_none(done.plan)
    if not is_sure or @bench != done { return }
  }

  play.replant(done.bed, done.division, done.plan) catch _ {
    toasts.show("The garden changed in another tab, so nothing was planted.", kind: :error)
    return
  }

  put_back()
  Window.focus(if play.game.has_died_out() { "garden" } else { "next-year" })
  Window.scroll_to("top")
}

fn confirm_keeping_none(plan: [Home]) -> Bool {
  is_the_last = play.game.gardens.is_empty() and plan.all(home => home is :compost)
  detail = if is_the_last {
    "It grows nowhere else, so this will be the end of Gran's rhubarb."
  } else {
    "You'll have no rhubarb until a neighbor can spare you a piece."
  }

  await dialog.confirm(
    "Keep none for yourself?",
    detail: detail,
    accept: "Keep none",
    is_destructive: true,
  )
}
