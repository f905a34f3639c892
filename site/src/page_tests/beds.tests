// Your beds and the advice above them, as the years go by.
import test_tabs { BrowserTab, css, open_tab }
import ../rules/helpers { game_with, slab }
import ./page_helpers { across_heirloom, cut, down_heirloom, open_game }

with test_tabs

test "a bed shows its crown, its buds and the stalks that it will give" {
  tab = open_game(game_with(slab))
  expect tab.texts(css(".bed h3")) == ["Bare soil", "Growing, 1,600 g", "Bare soil"]
  expect tab.has_text(css(".beds"), "4 buds · 10 g wood · 20 g rot")
  expect tab.has_text(css(".beds"), "8 stalks to come")
  expect tab.count(css(".bed .stalk")) == 8 and tab.count(css(".bed .bud-living")) == 4
}

test "a year brings growth and the stalks that were promised, and is saved" {
  tab = open_game(game_with(slab))
  tab.click("On to 1988")
  tab.reload()
  expect tab.texts(css("header dd")) == ["1988", "0 of 15", "8"]
  expect tab.is_visible("Growing, 2,400 g")
  tab.click("On to 1989")
  expect tab.is_visible("Crowded, 3,200 g") and tab.has_text(css("#advice"), "crowded")
}

test "starved buds are listed apart from the others" {
  tab = open_game(game_with("1*" + "1 ".repeat(40) + "= 1*"))
  expect tab.texts(css(".bed:nth-child(2) p"))
    == ["1 bud · 1 starved bud · 10 g wood 2 stalks to come"]
}

fn advice(tab: BrowserTab) -> Text { tab.texts(css("#advice"))[0] }

test "the advice follows Gran's clump from one division to the next" {
  set_time_limit(2m)
  tab = open_tab("/")
  expect advice(tab).starts_with("Gran's old rhubarb is yours now, and it's badly crowded.")
  tab.click("Lift the middle bed")
  cut(tab, down_heirloom)
  cut(tab, across_heirloom)
  tab.click("Plant the pieces")
  expect advice(tab) == "Each piece will grow on from the shape that you cut. Give it a few years."
  plants = tab.texts(css(".bed:has(.crown) p"))
  expect plants.size == 2 and plants.all(it => it.ends_with("No picking this year"))
  for year in [1988, 1989] {
    tab.click("On to {year}")
    expect advice(tab).starts_with("Your rhubarb is filling out.")
  }

  tab.click("On to 1990")
  expect tab.texts(css(".bed h3"))[1] == "Crowded, 3,650 g"
  expect advice(tab).ends_with("It's time to divide.")
}
