import random
import test_tabs { BrowserTab, css, open_blank_tab, wait }
import ./page_helpers {
  across_heirloom, cut, down_heirloom, is_plant_button_in_view, line, pixel_of, press_keys, weights,
}
import ./rules/lattice { Point }

with test_tabs

type Hand = mouse | finger

// A place in the window, which stays put whatever the mat does.
data Pixel { x: F64, y: F64 }

fn lift_in_window(width: Int, height: Int, hand: Hand) -> BrowserTab {
  tab = open_blank_tab()
  if hand is :finger { tab.add_touch_screen() }
  tab.resize(width, height)
  tab.set_reduced_motion(true)
  tab.visit("/")
  tab.click("Lift the middle bed")
  tab
}

fn scroll_down(tab: BrowserTab, pixels: F64) {
  tab.scroll_by(css("html"), 0.0, pixels)
  wait(1s)
}

fn where_is(tab: BrowserTab, place: Point) -> Pixel {
  (mat, at) = (tab.bounding_box(css("#mat")), pixel_of(tab, place))
  Pixel { x: mat.x + at.0, y: mat.y + at.1 }
}

// Steps go by the whole page, since one that named the mat would scroll it into view.
fn Pixel.on_page(self, tab: BrowserTab) -> (F64, F64) {
  page = tab.bounding_box(css("html"))
  (@x - page.x, @y - page.y)
}

fn Hand.press(self, tab: BrowserTab, at: Pixel) {
  (x, y) = at.on_page(tab)
  if self is :finger { return tab.finger_down(css("html"), x, y) }
  tab.point_at(css("html"), x, y)
  tab.pointer_down()
}

fn Hand.move(self, tab: BrowserTab, to: Pixel) {
  (x, y) = to.on_page(tab)
  if self is :finger { tab.finger_move(css("html"), x, y) } else { tab.point_at(css("html"), x, y) }
}

fn Hand.let_go(self, tab: BrowserTab) {
  if self is :finger { tab.finger_up() } else { tab.pointer_up() }
}

// Presses, and moves in even steps. The mat mustn't move at any of them.
fn Hand.aim(self, tab: BrowserTab, from: Pixel, to: Pixel, steps: Int = 1) {
  mat = tab.bounding_box(css("#mat"))
  @press(tab, from)
  for step in 1..=steps {
    part = F64(step) / F64(steps)
    @move(tab, Pixel { x: from.x + (to.x - from.x) * part, y: from.y + (to.y - from.y) * part })
    expect tab.bounding_box(css("#mat")) == mat
  }
}

test "in a short window that's scrolled to the bottom, a longer list doesn't move the mat" {
  set_time_limit(2m)
  (width, height) = each((1093, 500), (1280, 545))
  tab = lift_in_window(width, height, :mouse)
  cut(tab, down_heirloom)
  scroll_down(tab, 2000.0)
  mat = tab.bounding_box(css("#mat"))
  Hand.mouse.aim(tab, where_is(tab, across_heirloom.from), where_is(tab, across_heirloom.to))
  expect weights(tab) == ["990 g", "1,190 g", "890 g", "1,250 g"]
  tab.pointer_up()
  expect weights(tab) == ["990 g", "1,190 g", "890 g", "1,250 g"] and tab.is_visible("1 cut left")
  expect tab.bounding_box(css("#mat")) == mat
}

// After `twice_cut`, a line from `start` makes the list shorter at first, and longer as it goes on.
const start = Point { x: 10, y: 230 }
const near_end = Point { x: 130, y: 150 }
const far_end = Point { x: 250, y: 70 }

fn twice_cut(width: Int, height: Int, hand: Hand, scrolled: F64 = 2000.0) -> BrowserTab {
  tab = lift_in_window(width, height, hand)
  cut(tab, line(-70, 210, 110, 130))
  cut(tab, line(-180, 280, 220, 150))
  scroll_down(tab, scrolled)
  tab
}

test "in a tall window that's scrolled to the bottom, a shorter list doesn't move the mat" {
  set_time_limit(2m)
  (width, height, hand) = each((820, 1100, Hand.finger), (860, 950, Hand.mouse))
  tab = twice_cut(width, height, hand)
  hand.aim(tab, where_is(tab, start), where_is(tab, near_end))
  for is_let_go in [false, true] {
    if is_let_go { hand.let_go(tab) }
    expect weights(tab) == ["3,410 g", "150 g", "650 g"]
    expect tab.has_text(css(".piece-list li:first-child"), "7 buds")
  }

  expect tab.is_visible("0 cuts left")
}

test "the mat doesn't shake under a slow drag" {
  set_time_limit(2m)
  (width, height, hand) = each((820, 1100, Hand.finger), (860, 950, Hand.mouse))
  tab = twice_cut(width, height, hand)
  hand.aim(tab, where_is(tab, start), where_is(tab, far_end), steps: 16)
}

// All that the list says of the cut, but not the forecasts, which wait until it's made.
fn cut_shown(tab: BrowserTab) -> List<Text> {
  tab.texts(css(".piece-list :is(strong, small), .wishes b, .swept, .tally"))
}

// Scrolls no further than it must, to bring this place into the window with room to aim above it.
fn reach_for(tab: BrowserTab, place: Point, height: Int) -> Pixel {
  down = where_is(tab, place).y
  scroll_down(tab, down - down.clamp(240.0, F64(height) - 20.0))
  where_is(tab, place)
}

test "in any window, however it's scrolled, the mat is still and the cut is the one that's shown" {
  set_time_limit(3m)
  run = each(0..12)
  var rng = random.new(run)
  (hand, is_beside) = (Hand.all[run / 2 % 2], run % 2 == 0)
  (width, height) = if is_beside {
    (rng.between(900, 1600), rng.between(300, 800))
  } else {
    (rng.between(340, 890), rng.between(800, 1300))
  }

  scrolled = if run < 8 { 2000 } else { rng.between(0, 200) }
  tab = twice_cut(width, height, hand, scrolled: F64(scrolled))
  from = reach_for(tab, start, height)
  (mat, unaimed) = (tab.bounding_box(css("#mat")), cut_shown(tab))
  hand.press(tab, from)
  anywhere =
    List.filled_by(3, _ => Pixel { x: F64(rng.below(width - 20)), y: F64(rng.below(height)) })
  for to in [where_is(tab, near_end)] + anywhere + [where_is(tab, far_end)] {
    hand.move(tab, to)
    expect tab.bounding_box(css("#mat")) == mat
    if is_beside { expect is_plant_button_in_view(tab, height) }
  }

  shown = cut_shown(tab)
  hand.let_go(tab)
  expect shown != unaimed and cut_shown(tab) == shown and tab.is_visible("0 cuts left")
}

test "the wheel and the keys don't scroll the mat from under the mouse, until it's let go" {
  set_time_limit(2m)
  tab = twice_cut(860, 950, :mouse, scrolled: 0.0)
  mat = tab.bounding_box(css("#mat"))
  Hand.mouse.aim(tab, where_is(tab, start), where_is(tab, far_end))
  press_keys(tab, "pagedown down space end")
  tab.scroll_by(css("#mat"), 0.0, 40.0)
  wait(1s)
  expect tab.bounding_box(css("#mat")) == mat
  tab.pointer_up()
  tab.scroll_by(css("#mat"), 0.0, 40.0)
  wait(1s)
  expect tab.bounding_box(css("#mat")).y == mat.y - 40.0
}

test "letting go makes the cut that's shown, even if the window has changed under the pointer" {
  set_time_limit(2m)
  hand = each(Hand.all)
  tab = twice_cut(860, 950, hand, scrolled: 0.0)
  hand.aim(tab, where_is(tab, start), where_is(tab, near_end))
  tab.resize(860, 900)
  wait(1s)
  shown = cut_shown(tab)
  hand.let_go(tab)
  expect cut_shown(tab) == shown and tab.is_visible("0 cuts left")
}
