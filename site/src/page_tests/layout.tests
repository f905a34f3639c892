// That everything fits, and can be reached, in windows of any size.
import test_tabs { BrowserTab, css, open_tab, wait }
import ../rules/game { Game }
import ./page_helpers {
  across_heirloom, aslant_heirloom, cut, down_heirloom, heirloom_cut_by_keys,
  is_plant_button_in_view, lift_heirloom, open_game, weights,
}

with test_tabs

test "both screens fit a phone" {
  tab = open_tab("/")
  tab.resize(each(320, 360), 740)
  expect not tab.overflows_horizontally(css("html"))
  tab.click("Lift the middle bed")
  expect not tab.overflows_horizontally(css("html"))
}

test "the next heading stays clear of the beds, however their buttons wrap" {
  set_time_limit(2m)
  tab = open_game(Game(9))
  for width in [320, 920, 1024, 1160, 1280] {
    tab.resize(width, 800)
    beds = tab.bounding_box(css(".beds"))
    expect tab.bounding_box(css("#requests-title")).y >= beds.y + beds.height
  }
}

test "a weight stays on one line with its noun, even on a small phone" {
  tab = heirloom_cut_by_keys()
  tab.resize(320, 640)
  one_line = tab.bounding_box(css(".piece-list li:first-child strong")).height
  for words in ["180 g wood", "390 g wood", "140 g wood", "150 g rot", "100 g rot"] {
    expect tab.bounding_box(css(".piece-list small span", text: words)).height <= one_line
  }
}

test "looking ahead fits a phone" {
  tab = open_tab("/")
  tab.resize(320, 640)
  tab.click("Look ahead at the middle bed")
  box = tab.bounding_box(css("dialog"))
  expect box.x >= 0.0 and box.x + box.width <= 320.0
  expect not tab.overflows_horizontally(css("dialog"))
}

test "the rows, and a piece's three springs, fit a phone" {
  tab = heirloom_cut_by_keys()
  tab.resize(320, 640)
  expect not tab.overflows_horizontally(css("html"))
  tab.click("Look ahead at piece C")
  expect tab.count(css(".spring")) == 3 and not tab.overflows_horizontally(css("dialog"))
}

fn heirloom_in_six(width: Int, height: Int) -> BrowserTab {
  tab = lift_heirloom()
  tab.resize(width, height)
  tab.set_reduced_motion(true)
  cut(tab, down_heirloom)
  cut(tab, across_heirloom)
  cut(tab, aslant_heirloom)
  expect weights(tab).size == 6 and tab.count(css(".swept")) == 0
  tab
}

// Whether all of it is in the window, and above the strip that holds the button.
fn can_be_read(tab: BrowserTab, target: Str) -> Bool {
  box = tab.bounding_box(css(target))
  box.y >= 0.0 and box.y + box.height <= tab.bounding_box(css(".finish")).y
}

fn unread_rows(tab: BrowserTab, ranks: [Int]) -> List<Int> {
  ranks.filter(rank => not can_be_read(tab, ".piece-list li:nth-child({rank})"))
}

test "beside the mat, the button stays in view while the wheel reaches each of six rows" {
  set_time_limit(3m)
  (width, height) = each((1280, 800), (920, 600))
  tab = heirloom_in_six(width, height)
  var unread: List<Int> = [1, 2, 3, 4, 5, 6]
  for _ in 0..4 {
    expect is_plant_button_in_view(tab, height)
    unread = unread_rows(tab, unread)
    tab.scroll_by(css(".finish"), 0.0, 200.0)
    wait(1s)
  }

  expect unread.is_empty() and can_be_read(tab, ".standard")
}

test "the Tab key reaches each of six rows, and the button never hides the one with the focus" {
  set_time_limit(3m)
  (width, height) = each((1280, 800), (920, 600))
  tab = heirloom_in_six(width, height)
  var unread: List<Int> = [1, 2, 3, 4, 5, 6]
  for _ in 0..=tab.count(css(".piece-list :is(select, button)")) {
    tab.press("tab")
    expect is_plant_button_in_view(tab, height)
    expect tab.is_focused("Plant the pieces") or can_be_read(tab, ".piece-list li:focus-within")
    unread = unread_rows(tab, unread)
  }

  expect unread.is_empty() and tab.is_focused("Plant the pieces")
}

test "the button stays in view in a window that's shorter than the mat" {
  tab = lift_heirloom()
  tab.resize(1000, 300)
  expect is_plant_button_in_view(tab, 300)
  tab.scroll_by(css(".finish"), 0.0, 1000.0)
  wait(1s)
  expect is_plant_button_in_view(tab, 300)
}
