// Planting the pieces, and being asked first if you keep none.
import test_tabs { css }
import ../rules/helpers { game_with, settled, slab }
import ./page_helpers {
  compost_everything, cut, heirloom_in_four, lift_from, lift_slab, pick, quarter, quartered_slab,
  slab_homes, through_slabs_bud,
}

with test_tabs

test "there's nothing to plant before the first cut" {
  tab = lift_slab()
  expect tab.is_disabled("Plant the pieces") and tab.count(css(".is-met")) == 0
  expect tab.texts(css(".wishes span")) == ["Any piece that will sprout", "500 g or less", "No rot"]
}

test "pieces go where the list says, and the garden shows it after a reload" {
  tab = quartered_slab()
  pick(tab, "A", "Your right bed")
  pick(tab, "C", "Dr Lindqvist")
  pick(tab, "D", "Wren")
  expect tab.texts(css(".is-met strong")) == ["Wren", "Dr Lindqvist"]
  expect tab.texts(css(".is-met b")) == ["Gets D", "Gets C"]
  tab.click("Plant the pieces")
  expect tab.is_focused("On to 1988")
  tab.reload()
  expect tab.texts(css(".bed h3")) == ["Bare soil", "Bare soil", "Just in, 400 g"]
  expect tab.texts(css("header dd")) == ["1987", "2 of 15", "12"]
  expect tab.texts(css(".plant-note h3")) == ["Mrs Okafor"]
  expect not tab.is_visible("Lift the right bed")
  tab.click("On to 1988")
  expect tab.is_visible("Lift the right bed")
}

test "keeping nothing for yourself has to be confirmed" {
  tab = quartered_slab()
  pick(tab, "A", "Compost")
  tab.click("Plant the pieces")
  tab.click("Cancel")
  expect slab_homes(tab) == ["Compost", "Mrs Okafor", "Wren"]
  tab.click("Plant the pieces")
  tab.click("Keep none")
  expect tab.has_text(css("#advice"), "Your beds are bare")
}

test "if you keep none, your beds are bare until a neighbor can spare a piece" {
  set_time_limit(2m)
  tab = heirloom_in_four()
  for letter in ["C", "D"] { pick(tab, letter, "Compost") }
  tab.click("Plant the pieces")
  expect tab.is_visible("Keep none for yourself?")
  expect tab.is_visible("You'll have no rhubarb until a neighbor can spare you a piece.")
  tab.click("Keep none")
  tab.click("On to 1988")
  expect tab.texts(css(".bed h3")) == ["Bare soil", "Bare soil", "Bare soil"]
  tab.click("On to 1989")
  expect tab.texts(css(".bed h3")) == ["Bare soil", "Just in, 630 g", "Bare soil"]
  expect tab.texts(css(".diary p"))[0].ends_with(
    "Mrs Okafor saw your bare beds, and brought a piece back. Dr Lindqvist passed a piece on to Wren."
  )
}

test "composting it all is called the end only if it grows nowhere else" {
  set_time_limit(2m)
  is_next_door = each(false, true)
  var game = game_with(slab)
  if is_next_door { game.give(settled(slab), :sal) }
  tab = lift_from(game)
  quarter(tab)
  compost_everything(tab)
  expect tab.has_text(css("dialog"), "the end of Gran's rhubarb") == not is_next_door
  tab.click("Keep none")
  expect tab.is_visible("The last of Gran's rhubarb is gone") == not is_next_door
}

test "the diary tells of a division" {
  tab = lift_slab()
  cut(tab, through_slabs_bud)
  tab.click("Plant the pieces")
  expect tab.has_text(css(".diary"), "You cut a crown into 2 pieces, and lost 1 bud.")
}
