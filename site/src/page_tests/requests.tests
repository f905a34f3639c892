// What the neighbors ask for, and baking their pies.
import test_tabs { css }
import ../rules/game { Game }
import ../rules/helpers { game_with, settled, slab }
import ../rules/village { Neighbor }
import ./page_helpers { notices, open_game }

with test_tabs

test "each neighbor who wants a plant says what kind" {
  tab = open_game(Game { ..game_with(slab), wanting_plants: [:finch, :novak, :priya] })
  expect tab.texts(css(".plant-note h3")) == ["Old Mr Finch", "Jan Novak", "Priya"]
  expect tab.texts(css(".plant-note b"))
    == ["Just 1 living bud, 700 g or more", "2+ buds, 1,200 g or more", "400 g or less, no rot"]
}

test "a pie uses up its stalks, and the next has to wait for more" {
  tab = open_game(Game { ..game_with(slab), stalks: 23, wanting_pies: [:okafor, :wren] })
  tab.click("Bake a pie for Wren")
  expect tab.texts(css("header dd"))[2] == "11"
  expect tab.texts(css(".pie-note h3")) == ["Mrs Okafor"]
  expect tab.is_disabled("Bake a pie for Mrs Okafor") and tab.is_visible("Pie: 1 stalk short")
}

test "the smith's pie does earn the cut that he promises" {
  tab = open_game(Game { ..game_with(slab), wanting_pies: [:bram] })
  tab.click("Bake a pie for Bram")
  expect tab.is_visible("Bram loved the pie. He'll grind your spade for a fourth cut.")
  tab.click("Lift the middle bed")
  expect tab.is_visible("4 cuts left")
}

test "once every garden has a plant, a pie earns only thanks" {
  var game = game_with(slab)
  for neighbor in Neighbor.all { game.give(settled(slab), neighbor) }
  tab = open_game(game)
  expect tab.is_visible("Everyone has a plant of their own.")
  tab.click("Bake a pie for Mrs Okafor")
  expect notices(tab) == ["Mrs Okafor loved the pie. They'll raise a fork to Gran."]
  tab.press_in("Visit Mrs Okafor", "enter")
  expect tab.is_visible("225 m from Gran's cottage")
  expect tab.has_text(css(".visit"), "You gave it in 1987.") and tab.count(css(".debt")) == 0
}
