// What the mat draws, and where.
import test_tabs { BrowserTab, css, wait }
import ../rules/helpers { game_with }
import ../rules/lattice { Point }
import ./page_helpers { cut, down_slab, draw, lift_from, lift_slab, line, pixel_of }

with test_tabs

// Whether the middle of what's drawn is within half a cell of this place on the mat.
fn is_drawn_at(tab: BrowserTab, target: Str, x: Int, y: Int) -> Bool {
  (mat, box) = (tab.bounding_box(css(".pieces")), tab.bounding_box(target))
  (across, down) = pixel_of(tab, Point { x, y })
  half_a_cell = pixel_of(tab, Point { x: x + 10, y }).0 - across
  (box.x + box.width / 2.0 - mat.x - across).hypot(box.y + box.height / 2.0 - mat.y - down)
    < half_a_cell
}

// The right half comes first and lies 20 to the right, and the left half lies 20 to the left.
fn halved_slab() -> BrowserTab {
  tab = lift_slab()
  tab.set_reduced_motion(true)
  cut(tab, down_slab)
  wait(1s)
  tab
}

test "rot, wood and buds are drawn where they are, on the pieces that have them" {
  tab = halved_slab()
  expect is_drawn_at(tab, css(".piece:first-child .rot"), 310, 0)
  expect is_drawn_at(tab, css(".piece:last-child .wood"), -10, 153)
  expect is_drawn_at(tab, css(".bud-dead .collar"), 250, 119)
}

test "each letter is on its own piece" {
  tab = halved_slab()
  expect is_drawn_at(tab, css(".tag", text: "A"), 260, 68)
  expect is_drawn_at(tab, css(".tag", text: "B"), 60, 68)
}

test "the preview shows the whole cut, the bud that it will take, and then the stump" {
  tab = halved_slab()
  draw(tab, line(200, 119, 230, 119))
  expect is_drawn_at(tab, css(".reach"), 255, 119)
  expect is_drawn_at(tab, css(".doomed"), 250, 119)
  tab.pointer_up()
  expect tab.count(css(".stump")) == 1 and tab.count(css(".bud-dead")) == 0
}

test "there's a cross for each living bud that's destroyed, and none for a dead one" {
  tab = lift_slab()
  cut(tab, line(-50, 119, 360, 119))
  expect tab.has_text(css(".tally"), "3 kept, 1 destroyed")
  expect tab.count(css(".scar")) == 1 and tab.count(css(".stump")) == 1
}

test "a cut face shows the root, wood and rot that the spade went through" {
  set_time_limit(2m)
  row = "1*1 1 1 1 1 = = 1 1 # # 1 1 1 1"
  tab = lift_from(game_with("{row}\n {row}\n".repeat(3)))
  tab.set_reduced_motion(true)
  cut(tab, line(-50, 42, 360, 42))
  wait(1s)

  // The top half comes first. It has moved up by 6, and its wall hangs 13 below the line.
  expect is_drawn_at(tab, css(".piece:first-child .cut-wood"), 130, 42)
  expect is_drawn_at(tab, css(".piece:first-child .cut-rot"), 210, 42)
  expect is_drawn_at(tab, css(".piece:first-child .cut-root"), 150, 42)
}
