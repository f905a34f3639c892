import json
import test_tabs { BrowserTab, css, open_tab }
import ../page_tests/page_helpers { lift_slab, pick, press_keys, slab_cut_by_keys }
import ../rules/game { Game }
import ../rules/helpers { game_with, settled, slab }
import ../rules/plant { Plant }
import ../rules/seasons { pass_year }

with test_tabs

test "a pie in another tab doesn't undo your cuts" {
  tab = slab_cut_by_keys()
  open_tab("/").click("Bake a pie for Mrs Okafor")
  expect tab.texts(css("header dd"))[2] == "0" and tab.count(css(".piece")) == 4
}

table Elsewhere | spares_the_crown: Bool {
  pie           | true
  gift          | true
  bed_filled    | true
  year          | false
  replanted     | false
  composted     | false
  fresh_start   | false
}

fn slab_game_after(move: Elsewhere) -> Game {
  var game = game_with(slab)
  match move {
    :pie => _ = game.bake_for(:okafor)
    :gift => game.give(settled(slab), :wren)
    :bed_filled => game.beds[2] = settled(slab)
    :year => pass_year(edit game)
    :replanted => game.beds[1] = Plant.from_piece(game.beds[1].crown, 1) else panic("it sprouts")
    :composted => game.beds.clear()
    :fresh_start => game = Game(2)
  }

  game
}

test "cuts outlast another tab's move just if the crown does, and can then be planted" {
  set_time_limit(2m)
  move = each(Elsewhere.all)
  tab = slab_cut_by_keys()
  pick(tab, "A", "Your right bed")
  tab.store(:local, "rhubarb", json.encode(slab_game_after(move)))
  expect tab.count(css(".piece")) == if move.spares_the_crown { 4 } else { 0 }
  if not move.spares_the_crown { return }
  tab.click("Plant the pieces")
  expect tab.has_text(css(".diary"), "You cut a crown into 4 pieces")
}

test "a plan that a sleeping tab has made too late is refused, but its cuts are kept" {
  set_time_limit(2m)
  move = each(Elsewhere.gift, :bed_filled)
  tab = slab_cut_by_keys()
  pick(tab, "A", "Your right bed")
  tab.store(:local, "rhubarb", json.encode(slab_game_after(move)), is_heard: false)
  tab.click("Plant the pieces")
  expect tab.is_visible("The garden changed in another tab, so nothing was planted.")
  expect tab.count(css(".piece")) == 4
  tab.click("Plant the pieces")
  expect tab.has_text(css(".diary"), "You cut a crown into 4 pieces")
}

test "a sleeping tab learns that its crown has gone when it tries to plant" {
  tab = slab_cut_by_keys()
  tab.store(:local, "rhubarb", json.encode(slab_game_after(:year)), is_heard: false)
  tab.click("Plant the pieces")
  expect tab.texts(css(".bed h3")) == ["Bare soil", "Growing, 2,400 g", "Bare soil"]
}

test "a sleeping tab's plan that's still fair is planted, with no word of trouble" {
  tab = slab_cut_by_keys()
  tab.store(:local, "rhubarb", json.encode(slab_game_after(:pie)), is_heard: false)
  tab.click("Plant the pieces")
  expect tab.texts(css("header dd")) == ["1987", "2 of 15", "0"] and tab.count(css(".toast")) == 0
}

test "the browser asks before you leave, just while there are cuts to lose" {
  (keys, button, asks) = each(
    ("", "How to play", false),
    ("enter down down enter", "How to play", true),
    ("enter down down enter", "Undo cut", false),
    ("enter down down enter", "Put it back", false),
    ("enter down down enter", "Plant the pieces", false),
  )

  tab = lift_slab()
  press_keys(tab, keys)
  tab.click(button)
  tab.reload()
  expect tab.browser_messages().has("Leave site?") == asks
}
