// Winning, losing and starting over.
import test_tabs { css, open_tab }
import ../rules/game { Game }
import ../rules/helpers { doomed, game_with, settled, slab }
import ../rules/village { Neighbor }
import ./page_helpers { cut, down_slab, open_game }

with test_tabs

test "planting the last garden ends the game" {
  var game = Game { ..game_with(slab), year: 1996 }
  for neighbor in Neighbor.all[1..] { game.give(settled(slab), neighbor) }
  tab = open_game(game)
  expect tab.count(css(".ending")) == 0
  tab.click("Lift the middle bed")
  cut(tab, down_slab)
  tab.click("Plant the pieces")
  expect tab.is_visible("Rhubarb in every garden!")
  expect tab.has_text(
    css(".ending"),
    "It took 9 years. Gran would have been proud. Some of it is now 1 division away",
  )
}

test "the winner's banner counts the rosettes" {
  tab = open_game(Game { ..game_with(slab), finished_in: 1987, rosettes: [:sal, :pym, :sal] })
  expect tab.has_text(css(".ending"), "Your gifts have won 3 rosettes.")
}

test "the winner's banner says what Gran would have thought of the time that it took" {
  (years, verdict) = each(
    (7, "Even Gran couldn't have done it faster."),
    (8, "Gran would have been proud."),
    (12, "Gran would have been proud."),
    (13, "Gran never hurried either."),
  )

  tab = open_game(Game { ..game_with(slab), year: 1987 + years, finished_in: 1987 + years })
  expect tab.has_text(css(".ending"), "It took {years} years. {verdict}")
}

test "if Gran's clump is never lifted, it dies in 1993" {
  set_time_limit(2m)
  tab = open_tab("/")
  for year in 1988..=1993 { tab.click("On to {year}") }
  expect tab.texts(css(".diary b"))[0] == "1993"
  expect tab.texts(css(".diary p"))[0] == "The crown in your middle bed died of age and rot."
  expect tab.texts(css(".spread")) == ["Gran's rhubarb no longer grows anywhere."]
}

test "a clump that's left alone dies out, and there's a way to begin again" {
  tab = open_game(game_with(doomed))
  tab.click("On to 1988")
  expect tab.is_visible("The last of Gran's rhubarb is gone") and not tab.is_visible("On to 1989")
  tab.click("Begin with a new clump")
  expect tab.is_visible("On to 1988") and tab.is_visible("Lift the middle bed")
}

test "starting over asks first, and drops a crown that's lifted" {
  tab = open_game(Game { ..game_with(slab), year: 1990 })
  tab.click("Lift the middle bed")
  tab.click("Start over")
  tab.click("Cancel")
  expect tab.texts(css("header dd"))[0] == "1990" and tab.is_visible("3 cuts left")
  tab.click("Start over")
  tab.click("Start again")
  expect tab.texts(css("header dd"))[0] == "1987" and not tab.is_visible("3 cuts left")
}

test "starting over gives a different clump" {
  tab = open_tab("/")
  first_clump = tab.texts(css(".bed .caption"))
  tab.click("Start over")
  tab.click("Start again")
  expect tab.texts(css(".bed .caption")) != first_clump
}
