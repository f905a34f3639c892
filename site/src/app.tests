import json
import test_tabs { css, open_tab, role, wait }
import ./page_tests/page_helpers { cut, down_slab, open_game }
import ./rules/game { Game }
import ./rules/helpers { doomed, game_with, settled, slab }
import ./rules/village { Neighbor }

with test_tabs

test "the first visit has a crown to lift, and notes on what to do" {
  tab = open_tab("/")
  tab.click("How to play")
  expect tab.has_text(css("dialog"), "Anything of 100 g or less that your cut leaves is a crumb")
  expect tab.has_text(css("dialog"), "joined to 300 g of healthy root")
  expect tab.has_text(css("dialog"), "4 living buds that aren't starved, and at most 100 g of rot.")
  expect tab.has_text(css("dialog"), "A gift that thrives wins a rosette")
  tab.click("Back to the garden")
  tab.click("Lift the middle bed")
  expect tab.is_visible("3 cuts left")
}

test "what the neighbors do is announced, and written down" {
  var game = Game { ..game_with(slab), keen: [:okafor] }
  game.give(settled(slab), :okafor)
  tab = open_game(game)
  tab.click("On to 1988")
  expect tab.has_text(css(".toast"), "Mrs Okafor passed a piece on to Bram.")
  expect tab.texts(css(".diary b")) == ["1988", "1987"]
  expect tab.texts(css(".diary p"))[0] == "Mrs Okafor passed a piece on to Bram."
}

test "planting the last garden ends the game" {
  var game = Game { ..game_with(slab), year: 1996 }
  for neighbor in Neighbor.all[1..] { game.give(settled(slab), neighbor) }
  tab = open_game(game)
  expect tab.count(css(".ending")) == 0
  tab.click("Lift the middle bed")
  cut(tab, down_slab)
  tab.click("Plant the pieces")
  expect tab.is_visible("Rhubarb in every garden!")
  expect tab.has_text(
    css(".ending"),
    "It took 9 years. Gran would have been proud. Some of it is now 1 division away",
  )
}

test "the winner's banner counts the rosettes" {
  tab = open_game(Game { ..game_with(slab), finished_in: 1987, rosettes: [:sal, :pym, :sal] })
  expect tab.has_text(css(".ending"), "Your gifts have won 3 rosettes.")
}

test "a clump that's left alone dies out, and there's a way to begin again" {
  tab = open_game(game_with(doomed))
  tab.click("On to 1988")
  expect tab.is_visible("The last of Gran's rhubarb is gone") and not tab.is_visible("On to 1989")
  tab.click("Begin with a new clump")
  expect tab.is_visible("On to 1988") and tab.is_visible("Lift the middle bed")
}

test "beginning again doesn't erase a game that another tab has begun meanwhile" {
  tab = open_game(Game { ..game_with(slab), beds: Map() })
  tab.store(:local, "rhubarb", json.encode(Game { ..game_with(slab), year: 2000 }), is_heard: false)
  tab.click("Begin with a new clump")
  expect tab.texts(css("header dd"))[0] == "2000"
  tab.reload()
  expect tab.texts(css("header dd"))[0] == "2000"
}

test "starting over asks first, and drops a crown that's lifted" {
  tab = open_game(Game { ..game_with(slab), year: 1990 })
  tab.click("Lift the middle bed")
  tab.click("Start over")
  tab.click("Cancel")
  expect tab.texts(css("header dd"))[0] == "1990" and tab.is_visible("3 cuts left")
  tab.click("Start over")
  tab.click("Start again")
  expect tab.texts(css("header dd"))[0] == "1987" and not tab.is_visible("3 cuts left")
}

test "the keyboard can find out what the button with no words does" {
  tab = open_tab("/")
  tab.press_in("How to play", "tab")
  wait(1s)
  expect tab.texts(role(:tooltip)) == ["Start over"]
}

test "starting over gives a different clump" {
  tab = open_tab("/")
  first_clump = tab.texts(css(".bed .caption"))
  tab.click("Start over")
  tab.click("Start again")
  expect tab.texts(css(".bed .caption")) != first_clump
}

test "a save that can't be read gives a new game" {
  tab = open_tab("/")
  tab.store(:local, "rhubarb", `{"seed": 1, "beds": [[7, {}]]}`)
  tab.reload()
  expect tab.is_visible("Lift the middle bed")
}

test "you're told when your save can't be read, and its text is kept" {
  tab = open_game(game_with(slab))
  expect tab.count(css(".unreadable")) == 0
  tab.store(:local, "rhubarb", `{"seed": 1, "beds"`)
  tab.reload()
  expect tab.texts(css(".unreadable"))
    == ["Your saved game couldn't be read, so this is a new one."]
  tab.click("On to 1988")
  expect tab.count(css(".unreadable")) == 0
  expect tab.stored(:local, "rhubarb.unread") == `{"seed": 1, "beds"`
}

test "no run of clicks breaks the page" {
  set_time_limit(2m)
  open_tab("/").run_random_steps(80)
}

test "both screens fit a phone" {
  tab = open_tab("/")
  tab.resize(each(320, 360), 740)
  expect not tab.overflows_horizontally(css("html"))
  tab.click("Lift the middle bed")
  expect not tab.overflows_horizontally(css("html"))
}
