// Drawing a line by mouse, finger or keys, and the mat staying still meanwhile.
import random
import test_tabs { BrowserTab, css, open_blank_tab, wait }
import ../rules/lattice { Point }
import ./page_helpers {
  across_heirloom, cut, down_heirloom, down_slab, draw, hint_of, is_plant_button_in_view,
  lift_heirloom, lift_slab, line, pixel_of, press_keys, through_slabs_bud, weights,
}

with test_tabs

test "a bud on the line is marked while aiming, and destroyed by the cut" {
  tab = lift_slab()
  draw(tab, through_slabs_bud)
  expect tab.count(css(".doomed")) == 1 and weights(tab) == ["1,400 g", "200 g"]
  expect tab.count(css(".piece")) == 1 and tab.is_visible("3 cuts left")
  tab.pointer_up()
  expect tab.count(css(".scar")) == 1 and tab.count(css(".bud-living")) == 3
  expect tab.texts(css(".tally"))
    == ["Together they weigh 1,600 g, of the 1,600 g you lifted. Living buds: 3 kept, 1 destroyed."]
}

test "Escape drops the line, and letting go then does nothing" {
  tab = lift_slab()
  draw(tab, down_slab)
  tab.press("escape")
  tab.pointer_up()
  expect weights(tab) == ["1,600 g"] and tab.count(css(".stroke")) == 0
}

test "a second finger is ignored, and an interrupted touch cuts nothing" {
  tab = lift_slab()
  (top, bottom) = (pixel_of(tab, down_slab.from), pixel_of(tab, down_slab.to))
  tab.finger_down(css("#mat"), top.0, top.1)
  tab.finger_move(css("#mat"), bottom.0, bottom.1)
  tab.finger_down(css("#mat"), 20.0, 20.0, finger: 2)
  tab.finger_move(css("#mat"), 40.0, 90.0, finger: 2)
  expect weights(tab) == ["800 g", "800 g"]
  tab.cancel_touch()
  expect weights(tab) == ["1,600 g"] and tab.is_visible("3 cuts left")
}

test "the hint speaks of Escape to the mouse and the keys, but not to a finger" {
  set_time_limit(2m)
  tab = lift_heirloom()
  (top, bottom) = (pixel_of(tab, down_heirloom.from), pixel_of(tab, down_heirloom.to))
  for is_mouse_next in [true, false] {
    tab.finger_down(css("#mat"), top.0, top.1)
    tab.finger_move(css("#mat"), bottom.0, bottom.1)
    expect hint_of(tab) == "A bud on the line will be destroyed."
    tab.cancel_touch()
    if is_mouse_next { draw(tab, down_heirloom) } else { tab.press("enter") }
    expect hint_of(tab) == "A bud on the line will be destroyed. Escape cancels."
    tab.press("escape")
    if is_mouse_next { tab.pointer_up() }
  }
}

test "a cut can be made with the keys alone" {
  tab = lift_slab()
  press_keys(tab, "up up enter down down down enter")
  expect weights(tab) == ["800 g", "800 g"] and tab.is_visible("2 cuts left")
}

fn spade_place(tab: BrowserTab) -> Text {
  "{tab.attribute(css(".cursor"), "cx") else "?"}, {tab.attribute(css(".cursor"), "cy") else "?"}"
}

test "an arrow moves the spade, finely with Shift, and no further than the drawing's edge" {
  tab = lift_heirloom()
  tab.press("left")
  expect spade_place(tab) == "5, 43"
  tab.press("shift+up")
  expect spade_place(tab) == "5, 40"
  press_keys(tab, "left ".repeat(40))
  expect spade_place(tab) == "-322, 40"
}

test "in a small window, a drag that's aimed clear of the buds spares them" {
  tab = lift_slab()
  tab.resize(1024, 768)

  // This passes 18 below three buds, whose radius is 15.
  cut(tab, line(-50, 52, 360, 52))
  expect tab.count(css(".piece")) == 2 and tab.count(css(".scar")) == 0
}

test "the mat keeps its place and size, whatever is said around it" {
  set_time_limit(3m)
  tab = lift_slab()
  tab.resize(each(320, 390, 920, 1024, 1280), 800)
  mat = tab.bounding_box(css("#mat"))
  steps = [
    // Too short a line.
    "enter",
    "enter",
    // Three cuts.
    "enter down down",
    "enter",
    "left left enter up up",
    "enter",
    "right right right right right right enter up up",
    "enter",
    "enter",  // One too many.
  ]

  for keys in steps {
    press_keys(tab, keys)
    expect tab.bounding_box(css("#mat")) == mat
  }

  expect tab.is_visible("That's all your cuts. Undo one to try another line.")
}

type Hand = mouse | finger

// A place in the window, which stays put whatever the mat does.
data Pixel { x: F64, y: F64 }

fn lift_in_window(width: Int, height: Int, hand: Hand) -> BrowserTab {
  tab = open_blank_tab()
  if hand is :finger { tab.add_touch_screen() }
  tab.resize(width, height)
  tab.set_reduced_motion(true)
  tab.visit("/")
  tab.click("Lift the middle bed")
  tab
}

fn scroll_down(tab: BrowserTab, pixels: F64) {
  tab.scroll_by(css("html"), 0.0, pixels)
  wait(1s)
}

fn where_is(tab: BrowserTab, place: Point) -> Pixel {
  (mat, at) = (tab.bounding_box(css("#mat")), pixel_of(tab, place))
  Pixel { x: mat.x + at.0, y: mat.y + at.1 }
}

// Steps go by the whole page, since one that named the mat would scroll it into view.
fn Pixel.on_page(self, tab: BrowserTab) -> (F64, F64) {
  page = tab.bounding_box(css("html"))
  (@x - page.x, @y - page.y)
}

fn Hand.press(self, tab: BrowserTab, at: Pixel) {
  (x, y) = at.on_page(tab)
  if self is :finger { return tab.finger_down(css("html"), x, y) }
  tab.point_at(css("html"), x, y)
  tab.pointer_down()
}

fn Hand.move(self, tab: BrowserTab, to: Pixel) {
  (x, y) = to.on_page(tab)
  if self is :finger { tab.finger_move(css("html"), x, y) } else { tab.point_at(css("html"), x, y) }
}

fn Hand.let_go(self, tab: BrowserTab) {
  if self is :finger { tab.finger_up() } else { tab.pointer_up() }
}

// Presses, and moves in even steps. The mat mustn't move at any of them.
fn Hand.aim(self, tab: BrowserTab, from: Pixel, to: Pixel, steps: Int = 1) {
  mat = tab.bounding_box(css("#mat"))
  @press(tab, from)
  for step in 1..=steps {
    part = F64(step) / F64(steps)
    @move(tab, Pixel { x: from.x + (to.x - from.x) * part, y: from.y + (to.y - from.y) * part })
    expect tab.bounding_box(css("#mat")) == mat
  }
}

test "in a short window that's scrolled to the bottom, a longer list doesn't move the mat" {
  set_time_limit(2m)
  (width, height) = each((1093, 500), (1280, 545))
  tab = lift_in_window(width, height, :mouse)
  cut(tab, down_heirloom)
  scroll_down(tab, 2000.0)
  mat = tab.bounding_box(css("#mat"))
  Hand.mouse.aim(tab, where_is(tab, across_heirloom.from), where_is(tab, across_heirloom.to))
  expect weights(tab) == ["990 g", "1,190 g", "890 g", "1,250 g"]
  tab.pointer_up()
  expect weights(tab) == ["990 g", "1,190 g", "890 g", "1,250 g"] and tab.is_visible("1 cut left")
  expect tab.bounding_box(css("#mat")) == mat
}

// After `twice_cut`, a line from `start` makes the list shorter at first, and longer as it goes on.
const start = Point { x: 10, y: 230 }
const near_end = Point { x: 130, y: 150 }
const far_end = Point { x: 250, y: 70 }

fn twice_cut(width: Int, height: Int, hand: Hand, scrolled: F64 = 2000.0) -> BrowserTab {
  tab = lift_in_window(width, height, hand)
  cut(tab, line(-70, 210, 110, 130))
  cut(tab, line(-180, 280, 220, 150))
  scroll_down(tab, scrolled)
  tab
}

test "in a tall window that's scrolled to the bottom, a shorter list doesn't move the mat" {
  set_time_limit(2m)
  (width, height, hand) = each((820, 1100, Hand.finger), (860, 950, Hand.mouse))
  tab = twice_cut(width, height, hand)
  hand.aim(tab, where_is(tab, start), where_is(tab, near_end))
  for is_let_go in [false, true] {
    if is_let_go { hand.let_go(tab) }
    expect weights(tab) == ["3,410 g", "150 g", "650 g"]
    expect tab.has_text(css(".piece-list li:first-child"), "7 buds")
  }

  expect tab.is_visible("0 cuts left")
}

test "the mat doesn't shake under a slow drag" {
  set_time_limit(2m)
  (width, height, hand) = each((820, 1100, Hand.finger), (860, 950, Hand.mouse))
  tab = twice_cut(width, height, hand)
  hand.aim(tab, where_is(tab, start), where_is(tab, far_end), steps: 16)
}

// All that the list says of the cut, but not the forecasts, which wait until it's made.
fn cut_shown(tab: BrowserTab) -> List<Text> {
  tab.texts(css(".piece-list :is(strong, small), .wishes b, .swept, .tally"))
}

// Scrolls no further than it must, to bring this place into the window with room to aim above it.
fn reach_for(tab: BrowserTab, place: Point, height: Int) -> Pixel {
  down = where_is(tab, place).y
  scroll_down(tab, down - down.clamp(240.0, F64(height) - 20.0))
  where_is(tab, place)
}

test "in any window, however it's scrolled, the mat is still and the cut is the one that's shown" {
  set_time_limit(3m)
  run = each(0..12)
  var rng = random.new(run)
  (hand, is_beside) = (Hand.all[run / 2 % 2], run % 2 == 0)
  (width, height) = if is_beside {
    (rng.between(900, 1600), rng.between(300, 800))
  } else {
    (rng.between(340, 890), rng.between(800, 1300))
  }

  scrolled = if run < 8 { 2000 } else { rng.between(0, 200) }
  tab = twice_cut(width, height, hand, scrolled: F64(scrolled))
  from = reach_for(tab, start, height)
  (mat, unaimed) = (tab.bounding_box(css("#mat")), cut_shown(tab))
  hand.press(tab, from)
  anywhere =
    List.filled_by(3, _ => Pixel { x: F64(rng.below(width - 20)), y: F64(rng.below(height)) })
  for to in [where_is(tab, near_end)] + anywhere + [where_is(tab, far_end)] {
    hand.move(tab, to)
    expect tab.bounding_box(css("#mat")) == mat
    if is_beside { expect is_plant_button_in_view(tab, height) }
  }

  shown = cut_shown(tab)
  hand.let_go(tab)
  expect shown != unaimed and cut_shown(tab) == shown and tab.is_visible("0 cuts left")
}

test "the wheel and the keys don't scroll the mat from under the mouse, until it's let go" {
  set_time_limit(2m)
  tab = twice_cut(860, 950, :mouse, scrolled: 0.0)
  mat = tab.bounding_box(css("#mat"))
  Hand.mouse.aim(tab, where_is(tab, start), where_is(tab, far_end))
  press_keys(tab, "pagedown down space end")
  tab.scroll_by(css("#mat"), 0.0, 40.0)
  wait(1s)
  expect tab.bounding_box(css("#mat")) == mat
  tab.pointer_up()
  tab.scroll_by(css("#mat"), 0.0, 40.0)
  wait(1s)
  expect tab.bounding_box(css("#mat")).y == mat.y - 40.0
}

test "letting go makes the cut that's shown, even if the window has changed under the pointer" {
  set_time_limit(2m)
  hand = each(Hand.all)
  tab = twice_cut(860, 950, hand, scrolled: 0.0)
  hand.aim(tab, where_is(tab, start), where_is(tab, near_end))
  tab.resize(860, 900)
  wait(1s)
  shown = cut_shown(tab)
  hand.let_go(tab)
  expect cut_shown(tab) == shown and tab.is_visible("0 cuts left")
}
