// Where the keyboard's focus goes.
import json
import test_tabs { BrowserTab, css, open_tab, role, wait }
import ../rules/game { Game }
import ../rules/helpers { doomed, game_with, slab }
import ./page_helpers { compost_everything, lift_slab, open_game, press_keys, quartered_slab }

with test_tabs

fn press_buttons(tab: BrowserTab, buttons: [Str]) -> BrowserTab {
  for button in buttons { tab.press_in(button, "enter") }
  tab
}

fn slab_halved_by_keys() -> BrowserTab {
  tab = lift_slab()
  press_keys(tab, "enter down down enter")
  tab
}

fn after_a_fresh_start_elsewhere(tab: BrowserTab, focused: Str) -> BrowserTab {
  tab.focus(focused)
  tab.store(:local, "rhubarb", json.encode(game_with("1*" + "1 ".repeat(40))))
  tab
}

// Each of these removes or disables the control that has the focus.
type Move =
  | lift
  | undo
  | put_back
  | plant
  | bake
  | last_plant_dies
  | begin_after_losing
  | begin_after_winning
  | other_tab_takes_the_crown
  | other_tab_begins_again

fn page_after(move: Move) -> BrowserTab {
  game = game_with(slab)
  (lost, won) = (Game { ..game, beds: Map() }, Game { ..game, finished_in: 1987 })
  match move {
    :lift => press_buttons(open_game(game), ["Lift the middle bed"])
    :undo => press_buttons(slab_halved_by_keys(), ["Undo cut"])
    :put_back => press_buttons(slab_halved_by_keys(), ["Put it back"])
    :plant => press_buttons(slab_halved_by_keys(), ["Plant the pieces"])
    :bake => press_buttons(open_game(game), ["Bake a pie for Mrs Okafor"])
    :last_plant_dies => press_buttons(open_game(game_with(doomed)), ["On to 1988"])
    :begin_after_losing => press_buttons(open_game(lost), ["Begin with a new clump"])
    :begin_after_winning => press_buttons(open_game(won), ["Begin with a new clump", "Start again"])
    :other_tab_takes_the_crown => after_a_fresh_start_elsewhere(slab_halved_by_keys(), css("#mat"))
    :other_tab_begins_again =>
      after_a_fresh_start_elsewhere(open_game(lost), "Begin with a new clump")
  }
}

test "no move leaves the keyboard's focus nowhere" {
  set_time_limit(2m)
  expect page_after(each(Move.all)).count(css(":focus:not(:disabled)")) == 1
}

test "after the last plant is composted, the keys still lead on" {
  set_time_limit(2m)
  tab = quartered_slab()
  compost_everything(tab)
  tab.press_in("Keep none", "enter")
  expect tab.count(css(":focus")) == 1
  tab.press("tab")
  expect tab.is_focused("Begin with a new clump")
}

test "the focus has somewhere to go if another tab takes the plant that you're looking at" {
  tab = open_game(game_with(slab))
  tab.press_in("Look ahead at the middle bed", "enter")
  tab.store(:local, "rhubarb", json.encode(Game { ..game_with(slab), beds: Map() }))
  expect tab.count(css("dialog")) == 0 and tab.count(css(":focus")) == 1
}

test "the keyboard can find out what the button with no words does" {
  tab = open_tab("/")
  tab.press_in("How to play", "tab")
  wait(1s)
  expect tab.texts(role(:tooltip)) == ["Start over"]
}
