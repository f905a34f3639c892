import json
import test_tabs { BrowserTab, css }
import ./page_tests/page_helpers { lift_slab, open_game, press_keys }
import ./rules/game { Game }
import ./rules/helpers { doomed, game_with, slab }

with test_tabs

fn press_buttons(tab: BrowserTab, buttons: [Str]) -> BrowserTab {
  for button in buttons { tab.press_in(button, "enter") }
  tab
}

fn slab_halved_by_keys() -> BrowserTab {
  tab = lift_slab()
  press_keys(tab, "enter down down enter")
  tab
}

fn after_a_fresh_start_elsewhere(tab: BrowserTab, focused: Str) -> BrowserTab {
  tab.focus(focused)
  tab.store(:local, "rhubarb", json.encode(game_with("1*" + "1 ".repeat(40))))
  tab
}

// Each of these removes or disables the control that has the focus.
type Move =
  | lift
  | undo
  | put_back
  | plant
  | bake
  | last_plant_dies
  | begin_after_losing
  | begin_after_winning
  | other_tab_takes_the_crown
  | other_tab_begins_again

fn page_after(move: Move) -> BrowserTab {
  game = game_with(slab)
  (lost, won) = (Game { ..game, beds: Map() }, Game { ..game, finished_in: 1987 })
  match move {
    :lift => press_buttons(open_game(game), ["Lift the middle bed"])
    :undo => press_buttons(slab_halved_by_keys(), ["Undo cut"])
    :put_back => press_buttons(slab_halved_by_keys(), ["Put it back"])
    :plant => press_buttons(slab_halved_by_keys(), ["Plant the pieces"])
    :bake => press_buttons(open_game(game), ["Bake a pie for Mrs Okafor"])
    :last_plant_dies => press_buttons(open_game(game_with(doomed)), ["On to 1988"])
    :begin_after_losing => press_buttons(open_game(lost), ["Begin with a new clump"])
    :begin_after_winning => press_buttons(open_game(won), ["Begin with a new clump", "Start again"])
    :other_tab_takes_the_crown => after_a_fresh_start_elsewhere(slab_halved_by_keys(), css("#mat"))
    :other_tab_begins_again =>
      after_a_fresh_start_elsewhere(open_game(lost), "Begin with a new clump")
  }
}

test "no move leaves the keyboard's focus nowhere" {
  set_time_limit(2m)
  expect page_after(each(Move.all)).count(css(":focus:not(:disabled)")) == 1
}
