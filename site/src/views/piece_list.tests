import test_tabs { BrowserTab, css, open_tab }
import ../page_helpers {
  across_slabs_left_half, cut, down_slab, heirloom_cut_by_keys, home_of, lift_from, lift_slab, pick,
  quarter, quartered_slab, slab_homes,
}
import ../rules/game { Game }
import ../rules/helpers { game_with, settled, slab }

with test_tabs

test "there's nothing to plant before the first cut" {
  tab = lift_slab()
  expect tab.is_disabled("Plant the pieces") and tab.count(css(".is-met")) == 0
  expect tab.texts(css(".wishes span")) == ["Any piece that will sprout", "500 g or less", "No rot"]
}

test "pieces go where the list says, and the garden shows it after a reload" {
  tab = quartered_slab()
  pick(tab, "A", "Your right bed")
  pick(tab, "C", "Dr Lindqvist")
  pick(tab, "D", "Wren")
  expect tab.texts(css(".is-met strong")) == ["Wren", "Dr Lindqvist"]
  expect tab.texts(css(".is-met b")) == ["Gets D", "Gets C"]
  tab.click("Plant the pieces")
  expect tab.is_focused("On to 1988")
  tab.reload()
  expect tab.texts(css(".bed h3")) == ["Bare soil", "Bare soil", "Just in, 400 g"]
  expect tab.texts(css("header dd")) == ["1987", "2 of 15", "12"]
  expect tab.texts(css(".plant-note h3")) == ["Mrs Okafor"]
  expect not tab.is_visible("Lift the right bed")
  tab.click("On to 1988")
  expect tab.is_visible("Lift the right bed")
}

test "a piece is offered only to those that it suits" {
  tab = quartered_slab()
  expect tab.texts(css(".piece-list li:first-child option"))
    == ["Mrs Okafor", "Wren", "Your middle bed", "Your left bed", "Your right bed", "Compost"]
}

test "sending a piece to a home that's taken swaps the two" {
  tab = quartered_slab()
  expect slab_homes(tab) == ["Your middle bed", "Mrs Okafor", "Wren"]
  pick(tab, "A", "Wren")
  expect slab_homes(tab) == ["Wren", "Mrs Okafor", "Your middle bed"]
}

test "a piece that loses its home isn't composted while another is free" {
  tab = lift_from(Game { ..game_with(slab), wanting_plants: [:lindqvist] })
  quarter(tab)
  expect slab_homes(tab) == ["Your middle bed", "Your left bed", "Dr Lindqvist"]

  // A has rot in it, so it can't go to Dr Lindqvist in D's place.
  pick(tab, "D", "Your middle bed")
  expect slab_homes(tab) == ["Your right bed", "Your left bed", "Your middle bed"]
}

test "a home that you chose outlasts a cut to another piece" {
  tab = lift_slab()
  cut(tab, down_slab)
  pick(tab, "A", "Your right bed")
  cut(tab, across_slabs_left_half)
  expect tab.count(css(".piece")) == 3 and home_of(tab, "A") == "Your right bed"
}

test "arrowing past another piece's home doesn't move that piece" {
  tab = quartered_slab()
  for _ in 0..5 { tab.press_in("Home for piece C", "down") }
  expect slab_homes(tab) == ["Your middle bed", "Your right bed", "Wren"]
}

test "keeping nothing for yourself has to be confirmed" {
  tab = quartered_slab()
  pick(tab, "A", "Compost")
  tab.click("Plant the pieces")
  tab.click("Cancel")
  expect slab_homes(tab) == ["Compost", "Mrs Okafor", "Wren"]
  tab.click("Plant the pieces")
  tab.click("Keep none")
  expect tab.has_text(css("#advice"), "Your beds are bare")
}

test "a crown can't be divided in two tabs at once" {
  first = quartered_slab()
  second = open_tab("/")
  second.click("Lift the middle bed")
  cut(second, down_slab)
  first.click("Plant the pieces")
  expect second.is_visible("The garden changed in another tab, so the crown was put back.")
  expect second.texts(css(".bed h3")) == ["Bare soil", "Just in, 400 g", "Bare soil"]
}

fn compost_everything(tab: BrowserTab) {
  for letter in ["A", "C", "D"] { pick(tab, letter, "Compost") }
  tab.click("Plant the pieces")
}

test "composting it all is called the end only if it grows nowhere else" {
  set_time_limit(2m)
  is_next_door = each(false, true)
  var game = game_with(slab)
  if is_next_door { game.give(settled(slab), :sal) }
  tab = lift_from(game)
  quarter(tab)
  compost_everything(tab)
  expect tab.has_text(css("dialog"), "the end of Gran's rhubarb") == not is_next_door
  tab.click("Keep none")
  expect tab.is_visible("The last of Gran's rhubarb is gone") == not is_next_door
}

test "a crown that another tab's move has put back isn't composted by a late yes" {
  first = quartered_slab()
  second = open_tab("/")
  compost_everything(first)
  second.click("On to 1988")
  first.click("Keep none")
  expect first.texts(css(".bed h3")) == ["Bare soil", "Growing, 2,400 g", "Bare soil"]
}

test "after the last plant is composted, the keys still lead on" {
  set_time_limit(2m)
  tab = quartered_slab()
  compost_everything(tab)
  tab.press_in("Keep none", "enter")
  expect tab.count(css(":focus")) == 1
  tab.press("tab")
  expect tab.is_focused("Begin with a new clump")
}

test "a weight stays on one line with its noun, even on a small phone" {
  tab = heirloom_cut_by_keys()
  tab.resize(320, 640)
  one_line = tab.bounding_box(css(".piece-list li:first-child strong")).height
  for words in ["180 g wood", "390 g wood", "140 g wood", "150 g rot", "100 g rot"] {
    expect tab.bounding_box(css(".piece-list small span", text: words)).height <= one_line
  }
}
