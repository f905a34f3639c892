// Picking homes for the pieces, and what cuts and undoing do to those picks.
import random { Rng }
import test_tabs { BrowserTab, css }
import ../rules/blade { Stroke }
import ../rules/crown { Crown }
import ../rules/division { Division }
import ../rules/game { Game }
import ../rules/helpers { game_with, slab }
import ../rules/homes { Home, homes_for }
import ../rules/lattice { Point }
import ../rules/picks { redirect }
import ../rules/suggestion { suggest_homes }
import ../rules/wishes { Appraisal }
import ../views/words { home_name, piece_letter, weight }
import ./page_helpers {
  across_slabs_left_half, aslant_heirloom, cut, down_slab, draw, heirloom_in_four, home_of,
  leaving_two_crumbs, lettered_weights, lift_from, lift_heirloom, lift_slab, line,
  off_heirlooms_corner, pick, press_keys, quarter, quartered_slab, slab_cut_by_keys, slab_homes,
}

with test_tabs

test "a piece is offered only to those that it suits" {
  tab = quartered_slab()
  expect tab.texts(css(".piece-list li:first-child option"))
    == ["Mrs Okafor", "Wren", "Your middle bed", "Your left bed", "Your right bed", "Compost"]
}

test "sending a piece to a home that's taken swaps the two" {
  tab = quartered_slab()
  expect slab_homes(tab) == ["Your middle bed", "Mrs Okafor", "Wren"]
  pick(tab, "A", "Wren")
  expect slab_homes(tab) == ["Wren", "Mrs Okafor", "Your middle bed"]
}

test "a piece that loses its home isn't composted while another is free" {
  tab = lift_from(Game { ..game_with(slab), wanting_plants: [:lindqvist] })
  quarter(tab)
  expect slab_homes(tab) == ["Your middle bed", "Your left bed", "Dr Lindqvist"]

  // A has rot in it, so it can't go to Dr Lindqvist in D's place.
  pick(tab, "D", "Your middle bed")
  expect slab_homes(tab) == ["Your right bed", "Your left bed", "Your middle bed"]
}

test "a home that you picked outlasts a cut to another piece" {
  tab = lift_slab()
  cut(tab, down_slab)
  pick(tab, "A", "Your right bed")
  cut(tab, across_slabs_left_half)
  expect tab.count(css(".piece")) == 3 and home_of(tab, "A") == "Your right bed"
}

test "arrowing past another piece's home doesn't move that piece" {
  tab = quartered_slab()
  for _ in 0..5 { tab.press_in("Home for piece C", "down") }
  expect slab_homes(tab) == ["Your middle bed", "Your right bed", "Wren"]
}

test "a home that you picked outlasts a sweeping, and undoing the cut brings the crumbs back" {
  set_time_limit(2m)
  tab = lift_heirloom()
  cut(tab, off_heirlooms_corner)
  pick(tab, "B", "Your left bed")
  before = tab.screen()
  cut(tab, leaving_two_crumbs)
  expect lettered_weights(tab)[2] == "C 510 g" and home_of(tab, "C") == "Your left bed"
  tab.click("Undo cut")
  expect lettered_weights(tab) == ["A 3,810 g", "B 510 g"] and home_of(tab, "B") == "Your left bed"
  expect tab.count(css(".swept")) == 0 and tab.screen() == before
}

// The letter, weight and home of each piece that will sprout.
fn homes_listed(tab: BrowserTab) -> List<Text> {
  (letters, grams) = (tab.texts(css(".sprouts .letter")), tab.texts(css(".sprouts strong")))
  List.filled_by(letters.size, i => { "{letters[i]} {grams[i]}: {home_of(tab, letters[i])}" })
}

// This leaves B and C alone, which become C and D. The homes are the same while aiming, and
// afterward.
fn homes_after_third_cut(tab: BrowserTab) -> List<Text> {
  draw(tab, aslant_heirloom)
  aimed = homes_listed(tab)
  tab.pointer_up()
  expect homes_listed(tab) == aimed and tab.is_visible("0 cuts left")
  aimed
}

const suggested_for_six: List<Text> = [
  "A 640 g: Your right bed",
  "C 1,190 g: Dr Lindqvist",
  "D 890 g: Your left bed",
  "E 650 g: Mrs Okafor",
  "F 600 g: Your middle bed",
]

test "a pick that you've replaced doesn't compost a neighbor's gift after the next cut" {
  set_time_limit(2m)
  tab = heirloom_in_four()
  pick(tab, "B", "Mrs Okafor")
  pick(tab, "D", "Your right bed")
  pick(tab, "B", "Dr Lindqvist")
  expect homes_after_third_cut(tab) == suggested_for_six
  expect tab.texts(css(".verdict")) == ["No living bud"]
}

test "a pick whose home you gave away doesn't come back when the other piece is cut up" {
  set_time_limit(2m)
  tab = heirloom_in_four()
  pick(tab, "C", "Mrs Okafor")
  pick(tab, "A", "Mrs Okafor")
  expect homes_after_third_cut(tab) == suggested_for_six
}

test "a piece gets its pick back with its home, if your very next pick moves the same piece on" {
  set_time_limit(2m)
  tab = heirloom_in_four()
  pick(tab, "C", "Your right bed")
  pick(tab, "B", "Your right bed")
  pick(tab, "B", "Dr Lindqvist")
  expect home_of(tab, "C") == "Your right bed"
  expect homes_after_third_cut(tab) == [
    "A 640 g: Your left bed",
    "C 1,190 g: Dr Lindqvist",
    "D 890 g: Your right bed",
    "E 650 g: Mrs Okafor",
    "F 600 g: Your middle bed",
  ]
}

test "a piece gets its home back if your very next pick moves the same piece on, even after a cut" {
  set_time_limit(2m)
  tab = lift_heirloom()
  cut(tab, line(-95, -45, 79, 3))
  pick(tab, "A", "Your middle bed")
  cut(tab, line(-40, 76, 8, 114))
  expect homes_listed(tab)
    == ["A 1,460 g: Your middle bed", "B 1,420 g: Mrs Okafor", "C 1,440 g: Your left bed"]
  pick(tab, "A", "Your right bed")
  expect homes_listed(tab)
    == ["A 1,460 g: Your right bed", "B 1,420 g: Mrs Okafor", "C 1,440 g: Your middle bed"]
}

test "undoing a cut brings back the homes from before it, and undoes the picks made since" {
  set_time_limit(2m)
  tab = lift_heirloom()
  cut(tab, off_heirlooms_corner)
  pick(tab, "A", "Your left bed")
  cut(tab, leaving_two_crumbs)
  expect homes_listed(tab)[2] == "C 510 g: Dr Lindqvist"
  pick(tab, "C", "Your left bed")
  tab.click("Undo cut")
  expect homes_listed(tab) == ["A 3,810 g: Your left bed", "B 510 g: Mrs Okafor"]
  cut(tab, leaving_two_crumbs)
  expect homes_listed(tab)[2] == "C 510 g: Dr Lindqvist"
}

// Cutting the budless quarter changes the other three's letters, but not their order.
fn sprouting_letter(tab: BrowserTab, rank: Int) -> Text {
  tab.texts(css(".piece-list .sprouts .letter"))[rank]
}

test "a piece goes where you last sent it, until you give that home to another or undo that far" {
  set_time_limit(2m)
  var rng = random.new(each(1, 2, 3)), picked = Map<Int, Text>(), before_cut = Map<Int, Text>()
  tab = slab_cut_by_keys()
  for _ in 0..30 {
    if rng.chance(0.7) {
      rank = rng.below(3)
      letter = sprouting_letter(tab, rank)
      options = tab.texts(css("[aria-label='Home for piece {letter}'] option"))
      others = options.filter(it => it != home_of(tab, letter))
      home = rng.choice(others) else panic("there's always another home")
      pick(tab, letter, home)
      picked.retain((_, other) => other != home or home == "Compost")
      picked[rank] = home
    } else if tab.count(css(".piece")) == 4 {
      tab.focus(css("#mat"))
      press_keys(tab, "enter down down enter up up")
      expect tab.count(css(".piece")) == 5
      before_cut = picked
    } else {
      tab.click("Undo cut")
      picked = before_cut
    }

    for rank, home in picked { expect home_of(tab, sprouting_letter(tab, rank)) == home }
  }
}

// The model below keeps just the picks that stand, and drops each one as soon as it's over.
data Homes { plan: List<Home>, standing: List<(Crown, Home)> = [] }

data Model {
  division: Division,
  pieces: List<Appraisal>,
  options: List<List<Home>>,
  homes: Homes,
  // The piece that was last picked for, and how things were before that.
  latest: (Crown, Homes)? = none,
}

fn Model.of(division: Division) -> Model {
  (game, pieces) = (Game(9), division.pieces.map(piece => Appraisal.of(piece.crown)))
  options = pieces.map(piece => homes_for(game, 1, piece))
  Model { division, pieces, options, homes: Homes { plan: suggest_homes(game, 1, pieces) } }
}

fn Model.pick(edit self, piece: Crown, home: Home) {
  if @latest is some((same, before)) and same == piece { @homes = before }
  @latest = (piece, @homes)
  @homes.standing.retain(it => it.0 != piece and (it.1 != home or home is :compost))
  @homes.standing.push((piece, home))
  place = @division.pieces.find_where(it => it.crown == piece) else return
  redirect(edit @homes.plan, place, home, @options)
}

// It's as if the cuts had come first, and then only the picks that still stand.
fn Model.after(self, line: Stroke) -> Model? {
  var division = try @division.after(line)
  division.sweep()
  division.spread_out()
  var next = Model.of(division)
  for (piece, home) in @homes.standing { next.pick(piece, home) }
  next
}

fn Model.sprouting(self) -> List<Int> {
  List.filled_by(@pieces.size, i => i).filter(i => @pieces[i].sprouts)
}

fn Model.homes_listed(self) -> List<Text> {
  @sprouting().map(i => "{piece_letter(i)} {weight(@pieces[i].grams)}: {home_name(@homes.plan[i])}")
}

fn pick_at_random(tab: BrowserTab, edit model: Model, edit rng: Rng) {
  place = rng.choice(model.sprouting()) else return
  others = model.options[place].filter(home => home != model.homes.plan[place])
  home = rng.choice(others) else panic("there's always another home")
  pick(tab, piece_letter(place), home_name(home))
  model.pick(copy model.division.pieces[place].crown, home)
}

// Draws a short line in the middle of one piece. If it's let go, this returns what that makes.
fn aim_at_random(tab: BrowserTab, model: Model, edit rng: Rng) -> Model? {
  piece = rng.choice(model.division.pieces) else panic("the clump is too large to sweep away")
  from = piece.crown.middle().plus(piece.offset)
  to = from.plus(Point { x: 30, y: rng.between(-40, 40) })
  next = try model.after(Stroke { from, to })
  draw(tab, Stroke { from, to })
  expect homes_listed(tab) == next.homes_listed()
  is_dropped = rng.chance(0.4)
  if is_dropped { tab.press("escape") }
  tab.pointer_up()
  if is_dropped { none } else { next }
}

test "over any run of picks, cuts and undoing, the rows go by just the picks that still stand" {
  set_time_limit(3m)
  var rng = random.new(each(1, 2, 3, 4)), before_cuts = List<Model>()
  var model = Model.of(Division(Game(9).beds[1].crown))
  tab = lift_heirloom()
  for _ in 0..50 {
    if before_cuts.is_empty() or (before_cuts.size < 3 and rng.chance(0.3)) {
      if aim_at_random(tab, model, edit rng) is some(next) {
        before_cuts.push(replace(edit model, next))
      }
    } else if rng.chance(0.2) {
      tab.click("Undo cut")
      model = before_cuts.pop() else panic("there's a cut to undo")
    } else {
      pick_at_random(tab, edit model, edit rng)
    }

    if model.division.cuts > 0 { expect homes_listed(tab) == model.homes_listed() }
  }
}
