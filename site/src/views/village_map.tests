import test_tabs { css }
import ../page_helpers { open_game }
import ../rules/helpers { game_with, settled, slab }

with test_tabs

fn shared_game() -> Game {
  var game = game_with(slab)
  game.give(settled(slab), :okafor)
  game.year = 1990
  game.give(settled("1*" + "1 ".repeat(49)), :sal, giver: :okafor)
  game.give(settled(slab), :wren)
  game.year = 1992
  game
}

test "at first the rhubarb is only at the cottage, and three neighbors are asking" {
  tab = open_game(game_with(slab))
  expect tab.texts(css(".has-rhubarb text")) == ["Gran's cottage"]
  expect tab.texts(css(".address:has(.for-plant) text")) == ["Mrs Okafor", "Wren", "Dr Lindqvist"]
  expect tab.texts(css(".address:has(.for-pie) text")) == ["Mrs Okafor"]
  expect tab.is_visible("So far, Gran's rhubarb grows only at her cottage.")
}

test "the map shows who has it, who they had it from, and how far it has gone" {
  tab = open_game(shared_game())
  expect tab.texts(css(".has-rhubarb text")) == ["Gran's cottage", "Mrs Okafor", "Wren", "Sal"]
  expect tab.count(css(".descent")) == 3

  // This goes from Mrs Okafor's plot, 178 to the east, which is Sal's.
  expect tab.attribute(css(".descent.passed-on"), "d") == "M284 435q89 -29 178 0"
  expect tab.is_visible(
    "It has spread 580 m from the cottage, and there's 5.3 kg of it in the ground."
  )
}

test "a visit shows a neighbor's own crown, or what they'll want" {
  tab = open_game(shared_game())
  tab.click("Visit Sal")
  expect tab.has_text(css(".visit"), "500 g · 1 bud") and tab.count(css(".visit .bud")) == 1
  expect tab.has_text(css(".visit"), "Mrs Okafor gave it in 1990.")
  tab.click("Close")
  tab.press_in("Visit Gwen", "enter")
  expect tab.has_text(css(".visit"), "Will ask one day: 3+ buds, no rot")
}
