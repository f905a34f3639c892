import random { Rng }
import test_tabs { BrowserTab, css }
import ./page_helpers {
  aslant_heirloom, cut, draw, heirloom_in_four, home_of, leaving_two_crumbs, lift_heirloom,
  off_heirlooms_corner, pick,
}
import ./rules/blade { Stroke }
import ./rules/crown { Crown }
import ./rules/division { Division }
import ./rules/game { Game }
import ./rules/lattice { Point }
import ./rules/replanting { Home, homes_for, redirect, suggest_homes }
import ./rules/wishes { Appraisal }
import ./views/words { home_name, piece_letter, weight }

with test_tabs

// The letter, weight and home of each piece that will sprout.
fn homes_listed(tab: BrowserTab) -> List<Text> {
  (letters, grams) = (tab.texts(css(".sprouts .letter")), tab.texts(css(".sprouts strong")))
  List.filled_by(letters.size, i => { "{letters[i]} {grams[i]}: {home_of(tab, letters[i])}" })
}

// This leaves B and C alone, which become C and D. The homes are the same while aiming, and
// afterward.
fn homes_after_third_cut(tab: BrowserTab) -> List<Text> {
  draw(tab, aslant_heirloom)
  aimed = homes_listed(tab)
  tab.pointer_up()
  expect homes_listed(tab) == aimed and tab.is_visible("0 cuts left")
  aimed
}

const suggested_for_six: List<Text> = [
  "A 640 g: Your right bed",
  "C 1,190 g: Dr Lindqvist",
  "D 890 g: Your left bed",
  "E 650 g: Mrs Okafor",
  "F 600 g: Your middle bed",
]

test "a pick that you've replaced doesn't compost a neighbor's gift after the next cut" {
  set_time_limit(2m)
  tab = heirloom_in_four()
  pick(tab, "B", "Mrs Okafor")
  pick(tab, "D", "Your right bed")
  pick(tab, "B", "Dr Lindqvist")
  expect homes_after_third_cut(tab) == suggested_for_six
  expect tab.texts(css(".verdict")) == ["No living bud"]
}

test "a pick whose home you gave away doesn't come back when the other piece is cut up" {
  set_time_limit(2m)
  tab = heirloom_in_four()
  pick(tab, "C", "Mrs Okafor")
  pick(tab, "A", "Mrs Okafor")
  expect homes_after_third_cut(tab) == suggested_for_six
}

test "a piece gets its pick back with its home, if your very next pick moves the same piece on" {
  set_time_limit(2m)
  tab = heirloom_in_four()
  pick(tab, "C", "Your right bed")
  pick(tab, "B", "Your right bed")
  pick(tab, "B", "Dr Lindqvist")
  expect home_of(tab, "C") == "Your right bed"
  expect homes_after_third_cut(tab) == [
    "A 640 g: Your left bed",
    "C 1,190 g: Dr Lindqvist",
    "D 890 g: Your right bed",
    "E 650 g: Mrs Okafor",
    "F 600 g: Your middle bed",
  ]
}

test "undoing a cut brings back the homes from before it, and undoes the picks made since" {
  set_time_limit(2m)
  tab = lift_heirloom()
  cut(tab, off_heirlooms_corner)
  pick(tab, "A", "Your left bed")
  cut(tab, leaving_two_crumbs)
  expect homes_listed(tab)[2] == "C 510 g: Dr Lindqvist"
  pick(tab, "C", "Your left bed")
  tab.click("Undo cut")
  expect homes_listed(tab) == ["A 3,810 g: Your left bed", "B 510 g: Mrs Okafor"]
  cut(tab, leaving_two_crumbs)
  expect homes_listed(tab)[2] == "C 510 g: Dr Lindqvist"
}

// The model below keeps just the picks that stand, and drops each one as soon as it's over.
data Homes { plan: List<Home>, standing: List<(Crown, Home)> = [] }

data Model {
  division: Division,
  pieces: List<Appraisal>,
  options: List<List<Home>>,
  homes: Homes,
  // The piece that was last picked for, and how things were before that.
  latest: (Crown, Homes)? = none,
}

fn Model.of(division: Division) -> Model {
  (game, pieces) = (Game(9), division.pieces.map(piece => Appraisal.of(piece.crown)))
  options = pieces.map(piece => homes_for(game, 1, piece))
  Model { division, pieces, options, homes: Homes { plan: suggest_homes(game, 1, pieces) } }
}

fn Model.pick(edit self, piece: Crown, home: Home) {
  if @latest is some((same, before)) and same == piece { @homes = before }
  @latest = (piece, @homes)
  @homes.standing.retain(it => it.0 != piece and (it.1 != home or home is :compost))
  @homes.standing.push((piece, home))
  place = @division.pieces.find_where(it => it.crown == piece) else return
  redirect(edit @homes.plan, place, home, @options)
}

// It's as if the cuts had come first, and then only the picks that still stand.
fn Model.after(self, line: Stroke) -> Model? {
  var division = try @division.after(line)
  division.sweep()
  division.spread_out()
  var next = Model.of(division)
  for (piece, home) in @homes.standing { next.pick(piece, home) }
  next
}

fn Model.sprouting(self) -> List<Int> {
  List.filled_by(@pieces.size, i => i).filter(i => @pieces[i].sprouts)
}

fn Model.homes_listed(self) -> List<Text> {
  @sprouting().map(i => "{piece_letter(i)} {weight(@pieces[i].grams)}: {home_name(@homes.plan[i])}")
}

fn pick_at_random(tab: BrowserTab, edit model: Model, edit rng: Rng) {
  place = rng.choice(model.sprouting()) else return
  others = model.options[place].filter(home => home != model.homes.plan[place])
  home = rng.choice(others) else panic("there's always another home")
  pick(tab, piece_letter(place), home_name(home))
  model.pick(copy model.division.pieces[place].crown, home)
}

// Draws a short line in the middle of one piece. If it's let go, this returns what that makes.
fn aim_at_random(tab: BrowserTab, model: Model, edit rng: Rng) -> Model? {
  piece = rng.choice(model.division.pieces) else panic("the clump is too large to sweep away")
  from = piece.crown.middle().plus(piece.offset)
  to = from.plus(Point { x: 30, y: rng.between(-40, 40) })
  next = try model.after(Stroke { from, to })
  draw(tab, Stroke { from, to })
  expect homes_listed(tab) == next.homes_listed()
  is_dropped = rng.chance(0.4)
  if is_dropped { tab.press("escape") }
  tab.pointer_up()
  if is_dropped { none } else { next }
}

test "over any run of picks, cuts and undoing, the rows go by just the picks that still stand" {
  set_time_limit(3m)
  var rng = random.new(each(1, 2, 3, 4)), before_cuts = List<Model>()
  var model = Model.of(Division(Game(9).beds[1].crown))
  tab = lift_heirloom()
  for _ in 0..50 {
    if before_cuts.is_empty() or (before_cuts.size < 3 and rng.chance(0.3)) {
      if aim_at_random(tab, model, edit rng) is some(next) {
        before_cuts.push(replace(edit model, next))
      }
    } else if rng.chance(0.2) {
      tab.click("Undo cut")
      model = before_cuts.pop() else panic("there's a cut to undo")
    } else {
      pick_at_random(tab, edit model, edit rng)
    }

    if model.division.cuts > 0 { expect homes_listed(tab) == model.homes_listed() }
  }
}
