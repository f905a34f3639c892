import random
import test_tabs { BrowserTab, css, open_tab }
import ../page_helpers { lift_slab }

with test_tabs

fn steer(tab: BrowserTab, keys: Str) {
  for key in keys.words() { tab.press_in(css("#mat"), key) }
}

// This leaves the spade on the bottom right quarter, which has no bud.
fn quartered_by_keys() -> BrowserTab {
  tab = lift_slab()
  steer(tab, "enter down down enter up up left left left")
  steer(tab, "enter right right right right right right enter down down")
  tab
}

// Cutting the budless quarter changes the other three's letters, but not their order.
fn home_field(tab: BrowserTab, rank: Int) -> Text {
  "Home for piece {tab.texts(css(".piece-list .sprouts .letter"))[rank]}"
}

test "a piece goes where you last sent it, until you give that home to another" {
  set_time_limit(2m)
  var rng = random.new(each(1, 2, 3)), chosen = Map<Int, Text>()
  tab = quartered_by_keys()
  for _ in 0..30 {
    if rng.chance(0.7) {
      rank = rng.below(3)
      field = home_field(tab, rank)
      others = tab.texts(css("[aria-label='{field}'] option")).filter(it => it != tab.value(field))
      home = rng.choice(others) else panic("there's always another home")
      tab.type(field, home)
      chosen.retain((_, other) => other != home or home == "Compost")
      chosen[rank] = home
    } else if tab.count(css(".piece")) == 4 {
      steer(tab, "enter down down enter up up")
      expect tab.count(css(".piece")) == 5
    } else {
      tab.click("Undo cut")
    }

    for rank, home in chosen { expect tab.value(home_field(tab, rank)) == home }
  }
}

test "a pie in another tab doesn't undo your cuts" {
  tab = quartered_by_keys()
  open_tab("/").click("Bake a pie for Mrs Okafor")
  expect tab.texts(css("header dd"))[2] == "0" and tab.count(css(".piece")) == 4
}
