// The map, and visits to the neighbors.
import test_tabs { css }
import ../rules/game { Game }
import ../rules/helpers { four_buds, game_with, settled, slab }
import ./page_helpers { open_game }

with test_tabs

fn shared_game() -> Game {
  var game = game_with(slab)
  game.give(settled(slab), :okafor)
  game.year = 1990
  game.give(settled("1*" + "1 ".repeat(49)), :sal, giver: :okafor)
  game.give(settled(slab), :wren)
  game.year = 1992
  game
}

test "at first the rhubarb is only at the cottage, and three neighbors are asking" {
  tab = open_game(game_with(slab))
  expect tab.texts(css(".has-rhubarb text")) == ["Gran's cottage"]
  expect tab.texts(css(".address:has(.for-plant) text")) == ["Mrs Okafor", "Wren", "Dr Lindqvist"]
  expect tab.texts(css(".address:has(.for-pie) text")) == ["Mrs Okafor"]
  expect tab.is_visible("So far, Gran's rhubarb grows only at her cottage.")
}

test "the map shows who has it, who they had it from, and how far it has gone" {
  tab = open_game(shared_game())
  expect tab.texts(css(".has-rhubarb text")) == ["Gran's cottage", "Mrs Okafor", "Wren", "Sal"]
  expect tab.count(css(".descent")) == 3

  // This goes from Mrs Okafor's plot, 178 to the east, which is Sal's.
  expect tab.attribute(css(".descent.passed-on"), "d") == "M284 435q89 -29 178 0"
  expect tab.is_visible(
    "It has spread 580 m from the cottage, and there's 5.3 kg of it in the ground."
  )
}

test "a visit shows a neighbor's own crown, or what they'll want" {
  tab = open_game(shared_game())
  tab.click("Visit Sal")
  expect tab.has_text(css(".visit"), "500 g · 1 bud") and tab.count(css(".visit .bud")) == 1
  expect tab.has_text(css(".visit"), "Mrs Okafor gave it in 1990.")
  tab.click("Close")
  tab.press_in("Visit Gwen", "enter")
  expect tab.has_text(css(".visit"), "Will ask one day: 3+ buds, no rot")
}

test "a gift is due, then judged, and its rosette shows on the map and on a visit" {
  set_time_limit(2m)
  var game = game_with(slab)
  game.give(settled(four_buds(300), age: 0), :wren)
  tab = open_game(game)
  for year in [1988, 1989] {
    tab.click("Visit Wren")
    expect tab.texts(css(".due"))
      == ["It's due to be judged in 1989, and will be left whole until then."]
    expect tab.count(css(".rosettes, .rosette, .debt")) == 0
    tab.click("Close")
    tab.click("On to {year}")
  }

  expect tab.has_text(css(".toast"), "Your gift to Wren won a rosette at the show.")
  tab.reload()
  expect tab.texts(css(".diary p"))[0] == "Your gift to Wren won a rosette at the show."
  expect tab.texts(css(".address:has(.rosette) .house text")) == ["Wren"]
  tab.click("Visit Wren")
  expect tab.texts(css(".rosettes, .debt, .due")) == [
    "Has won 1 rosette at the show.",
    "Owes a plant for a rosette, and will pass a piece on from a crown of 2,000 g.",
  ]
}

test "rosettes are counted even in a bare garden, and so is what's owed" {
  tab = open_game(Game {
    ..game_with(slab),
    rosettes: [:sal, :pym, :sal],
    keen: [:sal, :wren],
    proud: [:sal],
  })

  expect tab.count(css(".rosette")) == 2 and tab.texts(css(".rosette text")) == ["2"]
  tab.click("Visit Sal")
  expect tab.texts(css(".rosettes, .debt")) == [
    "Has won 2 rosettes at the show.",
    "Owes 2 plants, and will pass on one a spring, each from a crown of 2,000 g.",
  ]

  tab.click("Close")
  tab.click("Visit Wren")
  expect tab.texts(css(".rosettes, .debt"))
    == ["Has had your pie, and will pass a piece on from a crown of 2,000 g."]
}
