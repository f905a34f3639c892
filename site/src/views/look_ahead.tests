import json
import test_tabs { BrowserTab, css, open_tab }
import ../page_helpers { open_game }
import ../rules/game { Game }
import ../rules/helpers { game_with, slab }

with test_tabs

test "a bed's next three springs are drawn at one scale, each under today's outline" {
  tab = open_game(game_with(slab))
  today = tab.attribute(css(".bed .root"), "d")
  tab.click("Look ahead at the middle bed")
  expect tab.texts(css(".spring h3")) == ["1988", "1989", "1990"] and tab.count(css(".death")) == 0

  // It puts on five knobs a year until it's crowded, and then two.
  expect tab.texts(css(".spring dd:first-of-type")) == ["2,400 g", "3,200 g", "3,520 g"]
  for n in 1..=3 {
    expect tab.attribute(css(".spring:nth-child({n}) .outline"), "d") == today
    expect tab.attribute(css(".spring:nth-child({n}) svg"), "viewBox")
      == tab.attribute(css(".spring:first-child svg"), "viewBox")
  }
}

test "a plant that will die says when, and shows nothing later" {
  tab = open_game(game_with("4*" + "4 ".repeat(470)))
  tab.click("Look ahead at the middle bed")
  expect tab.texts(css(".spring h3")) == ["1988"]
  expect tab.texts(css(".death")) == ["It dies in 1989, of age and rot."]
}

test "a starved bud is counted apart, and gives no stalks" {
  tab = open_game(game_with("1*" + "1 ".repeat(470) + "= 1*"))
  tab.click("Look ahead at the middle bed")
  expect tab.texts(css(".spring:first-child dt"))
    == ["Weight", "Buds", "Starved buds", "Wood", "Rot", "Stalks in your bed"]
  figures = tab.texts(css(".spring:first-child dd"))
  expect figures[..4].list() == ["4,730 g", "1", "1", "10 g"] and figures[5] == "1"
}

test "looking ahead fits a phone" {
  tab = open_tab("/")
  tab.resize(320, 640)
  tab.click("Look ahead at the middle bed")
  box = tab.bounding_box(css("dialog"))
  expect box.x >= 0.0 and box.x + box.width <= 320.0
  expect not tab.overflows_horizontally(css("dialog"))
}

test "the focus has somewhere to go if another tab takes the plant that you're looking at" {
  tab = open_game(game_with(slab))
  tab.press_in("Look ahead at the middle bed", "enter")
  tab.store(:local, "rhubarb", json.encode(Game { ..game_with(slab), beds: Map() }))
  expect tab.count(css("dialog")) == 0 and tab.count(css(":focus")) == 1
}
