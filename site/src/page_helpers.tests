import json
import test_tabs { BrowserTab, css, open_blank_tab }
import ./rules/game { Game }
import ./rules/helpers { game_with, slab }

pub fn open_game(game: Game) -> BrowserTab {
  tab = open_blank_tab()
  tab.visit("/")
  tab.store(:local, "rhubarb", json.encode(game))
  tab.reload()
  tab
}

pub fn lift_slab() -> BrowserTab { lift_from(game_with(slab)) }

pub fn lift_from(game: Game) -> BrowserTab {
  tab = open_game(game)
  tab.click("Lift the middle bed")
  tab
}

// The pixel of the mat that shows a place on the crown, going by the drawing's own viewBox.
pub fn pixel_of(tab: BrowserTab, x: F64, y: F64) -> (F64, F64) {
  view_box = tab.attribute(css(".pieces"), "viewBox") else panic("nothing is lifted")
  [left, top, side, _] =
    view_box.split(' ').list().filter_map(word => word.to_float()) else panic("that's no viewBox")
  box = tab.bounding_box(css(".pieces"))
  scale = min(box.width, box.height) / side
  (
    box.width / 2.0 + (x - left - side / 2.0) * scale,
    box.height / 2.0 + (y - top - side / 2.0) * scale,
  )
}

pub fn point_to(tab: BrowserTab, x: F64, y: F64) {
  (across, down) = pixel_of(tab, x, y)
  tab.point_at(css("#mat"), across, down)
}

pub fn draw(tab: BrowserTab, x1: F64, y1: F64, x2: F64, y2: F64) {
  point_to(tab, x1, y1)
  tab.pointer_down()
  point_to(tab, x2, y2)
}

pub fn cut(tab: BrowserTab, x1: F64, y1: F64, x2: F64, y2: F64) {
  draw(tab, x1, y1, x2, y2)
  tab.pointer_up()
}

// The pieces are then the slab's top right, bottom right, top left and bottom left.
pub fn quarter(tab: BrowserTab) {
  cut(tab, 155.0, -50.0, 155.0, 200.0)
  cut(tab, -50.0, 76.0, 360.0, 76.0)
}

// Gran's clump in the first game.
pub fn lift_heirloom() -> BrowserTab {
  tab = open_blank_tab()
  tab.visit("/")
  tab.click("Lift the middle bed")
  tab
}

// The same clump, cut down and then across. Its pieces are 990 g, 1,190 g, 890 g and 1,250 g.
pub fn heirloom_in_four() -> BrowserTab {
  tab = lift_heirloom()
  cut(tab, 20.0, -200.0, 20.0, 250.0)
  cut(tab, -220.0, 30.0, 260.0, 40.0)
  tab
}

// That clump, cut in four by the keys. All four pieces will sprout.
pub fn quartered_heirloom() -> BrowserTab {
  tab = lift_heirloom()
  keys =
    "enter down down enter up up left left left enter right right right right right right enter"
  for key in keys.words() { tab.press(key) }
  tab
}
