import test_tabs { BrowserTab, css }
import ../page_helpers { lift_slab }

with test_tabs

// The slab's quarters that sprout, in the order they're listed.
type Rank = Int where 0 <= it < 3

type Move = choose(Rank, option: u8) | cut_or_undo

fn steer(tab: BrowserTab, keys: Str) {
  for key in keys.words() { tab.press_in(css("#mat"), key) }
}

// This leaves the spade on the bottom right quarter, which has no bud.
fn quartered_by_keys() -> BrowserTab {
  tab = lift_slab()
  steer(tab, "enter down down enter up up left left left")
  steer(tab, "enter right right right right right right enter down down")
  tab
}

fn home_field(tab: BrowserTab, rank: Rank) -> Text {
  "Home for piece {tab.texts(css(".piece-list .sprouts .letter"))[rank]}"
}

test "a piece goes where you last sent it, until you give that home to another" (moves: [Move; 6]) {
  set_time_limit(2m)
  tab = quartered_by_keys()
  var chosen = Map<Rank, Text>()
  for move in moves {
    match move {
      :choose(rank, option) => {
        field = home_field(tab, rank)
        others =
          tab.texts(css("[aria-label='{field}'] option")).filter(it => it != tab.value(field))
        home = others[Int(option) % others.size]
        tab.type(field, home)
        chosen.retain((_, other) => other != home or home == "Compost")
        chosen[rank] = home
      }
      :cut_or_undo if tab.count(css(".piece")) == 4 => {
        steer(tab, "enter down down enter up up")
        expect tab.count(css(".piece")) == 5
      }
      :cut_or_undo => tab.click("Undo cut")
    }

    for rank, home in chosen { expect tab.value(home_field(tab, rank)) == home }
  }
}
