// What the page tests share. Each file beside this one tests one part of playing.
import json
import test_tabs { BrowserTab, css, open_blank_tab }
import ../rules/blade { Stroke }
import ../rules/game { Game }
import ../rules/helpers { game_with, slab }
import ../rules/lattice { Point }

pub fn open_game(game: Game) -> BrowserTab {
  tab = open_blank_tab()
  tab.visit("/")
  tab.store(:local, "rhubarb", json.encode(game))
  tab.reload()
  tab
}

pub fn lift_from(game: Game) -> BrowserTab {
  tab = open_game(game)
  tab.click("Lift the middle bed")
  tab
}

pub fn lift_slab() -> BrowserTab { lift_from(game_with(slab)) }

// The heirloom is Gran's clump in the first game.
pub fn lift_heirloom() -> BrowserTab {
  tab = open_blank_tab()
  tab.visit("/")
  tab.click("Lift the middle bed")
  tab
}

// These are in the units of the mat's drawing.
pub fn line(x1: Int, y1: Int, x2: Int, y2: Int) -> Stroke {
  Stroke { from: Point { x: x1, y: y1 }, to: Point { x: x2, y: y2 } }
}

// In this order, these cut the heirloom in two, then four, and then six.
pub const down_heirloom = line(20, -200, 20, 250)
pub const across_heirloom = line(-220, 30, 260, 40)
pub const aslant_heirloom = line(-150, 200, 200, -100)

// The first takes 510 g off the heirloom. The second then parts the rest, and leaves two crumbs.
pub const off_heirlooms_corner = line(-240, 10, 80, 320)
pub const leaving_two_crumbs = line(140, -90, 60, 320)

pub const down_slab = line(155, -50, 155, 200)
pub const across_slab = line(-50, 76, 360, 76)
pub const across_slabs_left_half = line(-80, 76, 60, 76)
pub const through_slabs_bud = line(35, -50, 35, 200)

// The pixel of the mat that shows a place on the crown, going by the drawing's own viewBox.
pub fn pixel_of(tab: BrowserTab, place: Point) -> (F64, F64) {
  view_box = tab.attribute(css(".pieces"), "viewBox") else panic("nothing is lifted")
  [left, top, side, _] =
    view_box.split(' ').list().filter_map(word => word.to_float()) else panic("that's no viewBox")
  box = tab.bounding_box(css(".pieces"))
  scale = min(box.width, box.height) / side
  (
    box.width / 2.0 + (F64(place.x) - left - side / 2.0) * scale,
    box.height / 2.0 + (F64(place.y) - top - side / 2.0) * scale,
  )
}

fn point_to(tab: BrowserTab, place: Point) {
  (across, down) = pixel_of(tab, place)
  tab.point_at(css("#mat"), across, down)
}

// Drags the mouse along a line, and doesn't let go.
pub fn draw(tab: BrowserTab, stroke: Stroke) {
  point_to(tab, stroke.from)
  tab.pointer_down()
  point_to(tab, stroke.to)
}

pub fn cut(tab: BrowserTab, stroke: Stroke) {
  draw(tab, stroke)
  tab.pointer_up()
}

pub fn press_keys(tab: BrowserTab, keys: Str) {
  for key in keys.words() { tab.press(key) }
}

pub fn pick(tab: BrowserTab, letter: Str, home: Str) { tab.type("Home for piece {letter}", home) }

// The pieces are then the slab's top right, bottom right, top left and bottom left.
pub fn quarter(tab: BrowserTab) {
  cut(tab, down_slab)
  cut(tab, across_slab)
}

pub fn quartered_slab() -> BrowserTab {
  tab = lift_slab()
  quarter(tab)
  tab
}

// Composts the three pieces of `quartered_slab` that would sprout, and asks to plant.
pub fn compost_everything(tab: BrowserTab) {
  for letter in ["A", "C", "D"] { pick(tab, letter, "Compost") }
  tab.click("Plant the pieces")
}

// A cut down through the middle, and then one across it.
const keys_for_a_cross =
  "enter down down enter up up left left left enter right right right right right right enter"

// This leaves the spade on the bottom right quarter, which has no bud, where a cut makes no crumb.
pub fn slab_cut_by_keys() -> BrowserTab {
  tab = lift_slab()
  press_keys(tab, "{keys_for_a_cross} down down right right")
  tab
}

// Its pieces are 990 g, 1,190 g, 890 g and 1,250 g.
pub fn heirloom_in_four() -> BrowserTab {
  tab = lift_heirloom()
  cut(tab, down_heirloom)
  cut(tab, across_heirloom)
  tab
}

// All four of these pieces will sprout, and just B will thrive.
pub fn heirloom_cut_by_keys() -> BrowserTab {
  tab = lift_heirloom()
  press_keys(tab, keys_for_a_cross)
  tab
}

pub fn hint_of(tab: BrowserTab) -> Text { tab.texts(css("#mat-hint"))[0] }

pub fn weights(tab: BrowserTab) -> List<Text> { tab.texts(css(".piece-list strong")) }

pub fn lettered_weights(tab: BrowserTab) -> List<Text> {
  (letters, grams) = (tab.texts(css(".letter")), weights(tab))
  List.filled_by(letters.size, i => "{letters[i]} {grams[i]}")
}

pub fn home_of(tab: BrowserTab, letter: Str) -> Text { tab.value("Home for piece {letter}") }

// The homes of the three pieces of `quartered_slab` that will sprout.
pub fn slab_homes(tab: BrowserTab) -> List<Text> { ["A", "C", "D"].map(it => home_of(tab, it)) }

pub fn is_plant_button_in_view(tab: BrowserTab, window_height: Int) -> Bool {
  button = tab.bounding_box("Plant the pieces")
  button.y >= 0.0 and button.y + button.height <= F64(window_height)
}

// In the order that they were announced. The page has the newest first.
pub fn notices(tab: BrowserTab) -> List<Text> {
  tab.texts(css(".toast")).map(it => it.replace(" ×", "")).reversed()
}
