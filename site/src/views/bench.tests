import test_tabs { BrowserTab, css, wait }
import ../page_helpers {
  across_heirloom, aslant_heirloom, cut, down_heirloom, down_slab, draw, hint_of,
  is_plant_button_in_view, lift_heirloom, lift_slab, line, pixel_of, press_keys, quarter,
  quartered_slab, through_slabs_bud, weights,
}

with test_tabs

test "two cuts make four pieces, each described and drawn" {
  tab = lift_slab()
  expect weights(tab) == ["1,600 g"]
  quarter(tab)
  expect weights(tab) == ["400 g", "400 g", "400 g", "400 g"]
  expect tab.texts(css(".piece-list small"))
    == ["2 buds · 20 g rot", "0 buds", "1 bud", "1 bud · 10 g wood"]
  expect tab.texts(css(".verdict")) == ["No living bud"]
  expect tab.texts(css(".tag.sprouts")) == ["A", "C", "D"]
  expect tab.count(css(".piece")) == 4 and tab.count(css(".bud-living")) == 4
  expect tab.is_visible("1 cut left")
}

test "a bud on the line is marked while aiming, and destroyed by the cut" {
  tab = lift_slab()
  draw(tab, through_slabs_bud)
  expect tab.count(css(".doomed")) == 1 and weights(tab) == ["1,400 g", "200 g"]
  expect tab.count(css(".piece")) == 1 and tab.is_visible("3 cuts left")
  tab.pointer_up()
  expect tab.count(css(".scar")) == 1 and tab.count(css(".bud-living")) == 3
  expect tab.texts(css(".tally"))
    == ["Together they weigh 1,600 g, of the 1,600 g you lifted. Living buds: 3 kept, 1 destroyed."]
}

test "a piece that's short of root says by how much" {
  tab = lift_slab()
  cut(tab, line(235, -50, 235, 200))
  cut(tab, line(400, 93, 275, 93))
  expect tab.texts(css(".verdict")) == ["No living bud", "Needs 80 g more root"]
}

test "a click or a miss costs no cut" {
  tab = lift_slab()
  cut(tab, line(155, 70, 157, 72))
  expect hint_of(tab) == "Hold and drag, to draw a longer line."
  cut(tab, line(0, -80, 300, -60))
  expect hint_of(tab) == "That line didn't part anything, so it cost no cut."
  expect tab.is_visible("3 cuts left") and tab.is_disabled("Undo cut")
}

test "a fourth cut is refused until one is undone" {
  tab = quartered_slab()
  cut(tab, line(60, -60, 60, 30))
  cut(tab, line(250, -60, 250, 30))
  expect weights(tab).size == 5 and tab.is_visible("0 cuts left")
  expect hint_of(tab) == "That's all your cuts. Undo one to try another line."
  tab.click("Undo cut")
  expect weights(tab).size == 4
  cut(tab, line(250, -60, 250, 30))
  expect weights(tab).size == 5
}

test "Escape drops the line, and letting go then does nothing" {
  tab = lift_slab()
  draw(tab, down_slab)
  tab.press("escape")
  tab.pointer_up()
  expect weights(tab) == ["1,600 g"] and tab.count(css(".stroke")) == 0
}

test "a second finger is ignored, and an interrupted touch cuts nothing" {
  tab = lift_slab()
  (top, bottom) = (pixel_of(tab, down_slab.from), pixel_of(tab, down_slab.to))
  tab.finger_down(css("#mat"), top.0, top.1)
  tab.finger_move(css("#mat"), bottom.0, bottom.1)
  tab.finger_down(css("#mat"), 20.0, 20.0, finger: 2)
  tab.finger_move(css("#mat"), 40.0, 90.0, finger: 2)
  expect weights(tab) == ["800 g", "800 g"]
  tab.cancel_touch()
  expect weights(tab) == ["1,600 g"] and tab.is_visible("3 cuts left")
}

test "the hint speaks of Escape to the mouse and the keys, but not to a finger" {
  set_time_limit(2m)
  tab = lift_heirloom()
  (top, bottom) = (pixel_of(tab, down_heirloom.from), pixel_of(tab, down_heirloom.to))
  for is_mouse_next in [true, false] {
    tab.finger_down(css("#mat"), top.0, top.1)
    tab.finger_move(css("#mat"), bottom.0, bottom.1)
    expect hint_of(tab) == "A bud on the line will be destroyed."
    tab.cancel_touch()
    if is_mouse_next { draw(tab, down_heirloom) } else { tab.press("enter") }
    expect hint_of(tab) == "A bud on the line will be destroyed. Escape cancels."
    tab.press("escape")
    if is_mouse_next { tab.pointer_up() }
  }
}

test "a cut can be made with the keys alone" {
  tab = lift_slab()
  press_keys(tab, "up up enter down down down enter")
  expect weights(tab) == ["800 g", "800 g"] and tab.is_visible("2 cuts left")
}

test "a crown that's put back is whole when it's lifted again" {
  tab = quartered_slab()
  tab.click("Put it back")
  expect tab.is_focused("Lift the middle bed")
  tab.click("Lift the middle bed")
  expect weights(tab) == ["1,600 g"] and tab.is_disabled("Undo cut")
}

fn heirloom_in_six(width: Int, height: Int) -> BrowserTab {
  tab = lift_heirloom()
  tab.resize(width, height)
  tab.set_reduced_motion(true)
  cut(tab, down_heirloom)
  cut(tab, across_heirloom)
  cut(tab, aslant_heirloom)
  expect weights(tab).size == 6 and tab.count(css(".swept")) == 0
  tab
}

// Whether all of it is in the window, and above the strip that holds the button.
fn can_be_read(tab: BrowserTab, target: Str) -> Bool {
  box = tab.bounding_box(css(target))
  box.y >= 0.0 and box.y + box.height <= tab.bounding_box(css(".finish")).y
}

fn unread_rows(tab: BrowserTab, ranks: [Int]) -> List<Int> {
  ranks.filter(rank => not can_be_read(tab, ".piece-list li:nth-child({rank})"))
}

test "beside the mat, the button stays in view while the wheel reaches each of six rows" {
  set_time_limit(3m)
  (width, height) = each((1280, 800), (920, 600))
  tab = heirloom_in_six(width, height)
  var unread: List<Int> = [1, 2, 3, 4, 5, 6]
  for _ in 0..4 {
    expect is_plant_button_in_view(tab, height)
    unread = unread_rows(tab, unread)
    tab.scroll_by(css(".finish"), 0.0, 200.0)
    wait(1s)
  }

  expect unread.is_empty() and can_be_read(tab, ".standard")
}

test "the Tab key reaches each of six rows, and the button never hides the one with the focus" {
  set_time_limit(3m)
  (width, height) = each((1280, 800), (920, 600))
  tab = heirloom_in_six(width, height)
  var unread: List<Int> = [1, 2, 3, 4, 5, 6]
  for _ in 0..=tab.count(css(".piece-list :is(select, button)")) {
    tab.press("tab")
    expect is_plant_button_in_view(tab, height)
    expect tab.is_focused("Plant the pieces") or can_be_read(tab, ".piece-list li:focus-within")
    unread = unread_rows(tab, unread)
  }

  expect unread.is_empty() and tab.is_focused("Plant the pieces")
}

test "the button stays in view in a window that's shorter than the mat" {
  tab = lift_heirloom()
  tab.resize(1000, 300)
  expect is_plant_button_in_view(tab, 300)
  tab.scroll_by(css(".finish"), 0.0, 1000.0)
  wait(1s)
  expect is_plant_button_in_view(tab, 300)
}
