// A spring's notices, and the diary.
import test_tabs { BrowserTab, css, open_tab }
import ../rules/game { Game }
import ../rules/helpers { doomed, game_with, settled, slab }
import ../rules/seasons { pass_year }
import ../rules/village { Neighbor }
import ../views/words { event_words }
import ./page_helpers {
  across_heirloom, aslant_heirloom, cut, down_heirloom, notices, open_game, pick,
}

with test_tabs

test "what the neighbors do is announced, and written down" {
  var game = Game { ..game_with(slab), keen: [:okafor] }
  game.give(settled(slab), :okafor)
  tab = open_game(game)
  tab.click("On to 1988")
  expect tab.has_text(css(".toast"), "Mrs Okafor passed a piece on to Bram.")
  expect tab.texts(css(".diary b")) == ["1988", "1987"]
  expect tab.texts(css(".diary p"))[0] == "Mrs Okafor passed a piece on to Bram."
}

test "in a spring with four pieces of news, a rosette is announced and the rest are counted" {
  set_time_limit(2m)
  tab = open_tab("/")
  tab.click("Bake a pie for Mrs Okafor")
  tab.click("Lift the middle bed")
  cut(tab, down_heirloom)
  cut(tab, across_heirloom)
  cut(tab, aslant_heirloom)
  pick(tab, "D", "Mrs Okafor")
  for button in ["Plant the pieces", "On to 1988", "On to 1989"] { tab.click(button) }
  expect notices(tab) == [
    "Your gift to Dr Lindqvist won a rosette at the show.",
    "Your gift to Mrs Okafor missed a rosette at the show, with too much rot (260 g).",
    "And 2 more in the diary.",
  ]

  expect tab.texts(css(".diary p"))[0]
    == [
      "Your gift to Dr Lindqvist won a rosette at the show.",
      "Your gift to Mrs Okafor missed a rosette at the show, with too much rot (260 g).",
      "Dr Lindqvist passed a piece on to Wren.",
      "Mrs Okafor passed a piece on to Bram.",
    ].join(" ")
}

type Fate = wins | misses | dies
type Fates = List<Fate> where it.size <= 7

// Each fate befalls one neighbor's gift next spring, and nothing else happens.
fn game_awaiting(fates: [Fate]) -> Game {
  var game = game_with(slab)
  for i, fate in fates {
    picture = match fate {
      :wins => "1*1 1 1 ".repeat(12)
      :misses => "1*" + "1 ".repeat(40)
      :dies => doomed
    }

    game.give(settled(picture, age: 1), Neighbor.all[i])
  }

  game.year += 1
  game
}

fn check_notices(fates: [Fate]) {
  var game = game_awaiting(fates)
  tab = open_game(game)
  tab.click("On to 1989")
  pass_year(edit game)
  news =
    game.diary.filter(it => it.year == 1989).map(it => event_words(it.event).replace("\u{a0}", " "))
  wins = news.filter(it => it.contains("won a rosette"))
  expect news.size == fates.size and wins.size == fates.count(it => it is :wins)
  if news.size <= 3 {
    expect notices(tab) == news
  } else {
    ranked = wins + news.filter(it => not wins.has(it))
    expect notices(tab) == [ranked[0], ranked[1], "And {news.size - 2} more in the diary."]
  }
}

test "all of a spring's news is announced or counted, and rosettes are chosen first" (
  fates: Fates,
) {
  set_time_limit(3m)
  check_notices(fates)
}

test "three pieces of news keep the diary's order, and with four a late rosette comes first" {
  set_time_limit(2m)
  check_notices(each([Fate.dies, :misses, :wins].list(), [:dies, :misses, :misses, :wins]))
}
