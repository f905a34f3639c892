// The saved game, cuts that are still to be saved, and other tabs that play the same game.
import json
import test_tabs { css, open_tab }
import ../rules/game { Game }
import ../rules/helpers { game_with, settled, slab }
import ../rules/plant { Plant }
import ../rules/seasons { pass_year }
import ./page_helpers {
  compost_everything, cut, down_slab, lift_slab, open_game, pick, press_keys, quartered_slab,
  slab_cut_by_keys,
}

with test_tabs

test "a save that can't be read gives a new game" {
  tab = open_tab("/")
  tab.store(:local, "rhubarb", `{"seed": 1, "beds": [[7, {}]]}`)
  tab.reload()
  expect tab.is_visible("Lift the middle bed")
}

test "you're told when your save can't be read, and its text is kept" {
  tab = open_game(game_with(slab))
  expect tab.count(css(".unreadable")) == 0
  tab.store(:local, "rhubarb", `{"seed": 1, "beds"`)
  tab.reload()
  expect tab.texts(css(".unreadable"))
    == ["Your saved game couldn't be read, so this is a new one."]
  tab.click("On to 1988")
  expect tab.count(css(".unreadable")) == 0
  expect tab.stored(:local, "rhubarb.unread") == `{"seed": 1, "beds"`
}

test "the browser asks before you leave, just while there are cuts to lose" {
  (keys, button, asks) = each(
    ("", "How to play", false),
    ("enter down down enter", "How to play", true),
    ("enter down down enter", "Undo cut", false),
    ("enter down down enter", "Put it back", false),
    ("enter down down enter", "Plant the pieces", false),
  )

  tab = lift_slab()
  press_keys(tab, keys)
  tab.click(button)
  tab.reload()
  expect tab.browser_messages().has("Leave site?") == asks
}

test "a pie in another tab doesn't undo your cuts" {
  tab = slab_cut_by_keys()
  open_tab("/").click("Bake a pie for Mrs Okafor")
  expect tab.texts(css("header dd"))[2] == "0" and tab.count(css(".piece")) == 4
}

table Elsewhere | spares_the_crown: Bool {
  pie           | true
  gift          | true
  bed_filled    | true
  year          | false
  replanted     | false
  composted     | false
  fresh_start   | false
}

fn slab_game_after(move: Elsewhere) -> Game {
  var game = game_with(slab)
  match move {
    :pie => _ = game.bake_for(:okafor)
    :gift => game.give(settled(slab), :wren)
    :bed_filled => game.beds[2] = settled(slab)
    :year => pass_year(edit game)
    :replanted => game.beds[1] = Plant.from_piece(game.beds[1].crown, 1) else panic("it sprouts")
    :composted => game.beds.clear()
    :fresh_start => game = Game(2)
  }

  game
}

test "cuts outlast another tab's move just if the crown does, and can then be planted" {
  set_time_limit(2m)
  move = each(Elsewhere.all)
  tab = slab_cut_by_keys()
  pick(tab, "A", "Your right bed")
  tab.store(:local, "rhubarb", json.encode(slab_game_after(move)))
  expect tab.count(css(".piece")) == if move.spares_the_crown { 4 } else { 0 }
  if not move.spares_the_crown { return }
  tab.click("Plant the pieces")
  expect tab.has_text(css(".diary"), "You cut a crown into 4 pieces")
}

test "a plan that a sleeping tab has made too late is refused, but its cuts are kept" {
  set_time_limit(2m)
  move = each(Elsewhere.gift, :bed_filled)
  tab = slab_cut_by_keys()
  pick(tab, "A", "Your right bed")
  tab.store(:local, "rhubarb", json.encode(slab_game_after(move)), is_heard: false)
  tab.click("Plant the pieces")
  expect tab.is_visible("The garden changed in another tab, so nothing was planted.")
  expect tab.count(css(".piece")) == 4
  tab.click("Plant the pieces")
  expect tab.has_text(css(".diary"), "You cut a crown into 4 pieces")
}

test "a sleeping tab learns that its crown has gone when it tries to plant" {
  tab = slab_cut_by_keys()
  tab.store(:local, "rhubarb", json.encode(slab_game_after(:year)), is_heard: false)
  tab.click("Plant the pieces")
  expect tab.texts(css(".bed h3")) == ["Bare soil", "Growing, 2,400 g", "Bare soil"]
}

test "a sleeping tab's plan that's still fair is planted, with no word of trouble" {
  tab = slab_cut_by_keys()
  tab.store(:local, "rhubarb", json.encode(slab_game_after(:pie)), is_heard: false)
  tab.click("Plant the pieces")
  expect tab.texts(css("header dd")) == ["1987", "2 of 15", "0"] and tab.count(css(".toast")) == 0
}

test "a crown can't be divided in two tabs at once" {
  first = quartered_slab()
  second = open_tab("/")
  second.click("Lift the middle bed")
  cut(second, down_slab)
  first.click("Plant the pieces")
  expect second.is_visible("The garden changed in another tab, so the crown was put back.")
  expect second.texts(css(".bed h3")) == ["Bare soil", "Just in, 400 g", "Bare soil"]
}

test "a crown that another tab's move has put back isn't composted by a late yes" {
  first = quartered_slab()
  second = open_tab("/")
  compost_everything(first)
  second.click("On to 1988")
  first.click("Keep none")
  expect first.texts(css(".bed h3")) == ["Bare soil", "Growing, 2,400 g", "Bare soil"]
}

test "beginning again doesn't erase a game that another tab has begun meanwhile" {
  tab = open_game(Game { ..game_with(slab), beds: Map() })
  tab.store(:local, "rhubarb", json.encode(Game { ..game_with(slab), year: 2000 }), is_heard: false)
  tab.click("Begin with a new clump")
  expect tab.texts(css("header dd"))[0] == "2000"
  tab.reload()
  expect tab.texts(css("header dd"))[0] == "2000"
}
