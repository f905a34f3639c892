// Your beds and the advice above them, as the years go by.
import test_tabs { css }
import ../rules/helpers { game_with, slab }
import ./page_helpers { open_game }

with test_tabs

test "a bed shows its crown, its buds and the stalks that it will give" {
  tab = open_game(game_with(slab))
  expect tab.texts(css(".bed h3")) == ["Bare soil", "Growing, 1,600 g", "Bare soil"]
  expect tab.has_text(css(".beds"), "4 buds · 10 g wood · 20 g rot")
  expect tab.has_text(css(".beds"), "8 stalks to come")
  expect tab.count(css(".bed .stalk")) == 8 and tab.count(css(".bed .bud-living")) == 4
}

test "a year brings growth and the stalks that were promised, and is saved" {
  tab = open_game(game_with(slab))
  tab.click("On to 1988")
  tab.reload()
  expect tab.texts(css("header dd")) == ["1988", "0 of 15", "8"]
  expect tab.is_visible("Growing, 2,400 g")
  tab.click("On to 1989")
  expect tab.is_visible("Crowded, 3,200 g") and tab.has_text(css("#advice"), "crowded")
}

test "starved buds are listed apart from the others" {
  tab = open_game(game_with("1*" + "1 ".repeat(40) + "= 1*"))
  expect tab.texts(css(".bed:nth-child(2) p"))
    == ["1 bud · 1 starved bud · 10 g wood 2 stalks to come"]
}
