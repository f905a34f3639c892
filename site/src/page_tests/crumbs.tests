// Sweeping up crumbs, and the tally of living buds.
import random
import test_tabs { BrowserTab, css }
import ../rules/helpers { game_with }
import ./page_helpers {
  across_heirloom, cut, draw, home_of, leaving_two_crumbs, lettered_weights, lift_from,
  lift_heirloom, line, off_heirlooms_corner,
}

with test_tabs

fn swept(tab: BrowserTab) -> List<Text> { tab.texts(css(".swept")) }

fn trimmed_heirloom() -> BrowserTab {
  tab = lift_heirloom()
  cut(tab, line(-210, 50, -140, 270))
  tab
}

test "a line that takes off only a crumb costs a cut, and what's left can be planted" {
  tab = trimmed_heirloom()
  expect lettered_weights(tab) == ["A 4,220 g"] and swept(tab) == ["Swept up: 1 crumb, 100 g."]
  expect tab.count(css(".piece")) == 1 and tab.is_visible("2 cuts left")
  expect tab.has_text(css(".tally"), "Together they weigh 4,320 g, of the 4,320 g you lifted.")
  tab.click("Plant the pieces")
  expect tab.texts(css(".bed h3")) == ["Bare soil", "Just in, 4,220 g", "Bare soil"]
  expect tab.has_text(css(".diary"), "You trimmed a crown, and spared every living bud.")
}

test "a piece of 110 g isn't a crumb" {
  tab = lift_heirloom()
  cut(tab, line(290, 300, 180, -150))
  expect lettered_weights(tab) == ["A 4,210 g", "B 110 g"]
    and tab.texts(css(".verdict")) == ["No living bud"]
  expect tab.count(css(".piece")) == 2 and swept(tab).is_empty()
}

test "no later line touches a crumb" {
  tab = trimmed_heirloom()
  cut(tab, line(-280, 190, -240, 150))
  expect tab.is_visible("That line didn't part anything, so it cost no cut.")
  expect tab.is_visible("2 cuts left") and swept(tab) == ["Swept up: 1 crumb, 100 g."]
}

test "crumbs have no letter or row, while you aim or afterward, and the diary leaves them out" {
  set_time_limit(2m)
  tab = lift_heirloom()
  cut(tab, off_heirlooms_corner)
  draw(tab, leaving_two_crumbs)
  for is_let_go in [false, true] {
    if is_let_go { tab.pointer_up() }
    expect tab.count(css(".piece")) == if is_let_go { 3 } else { 2 }
    expect lettered_weights(tab) == ["A 1,130 g", "B 2,640 g", "C 510 g"]
    expect tab.texts(css(".tag")) == ["A", "B", "C"] and swept(tab) == ["Swept up: 2 crumbs, 40 g."]
    expect home_of(tab, "A") == "Your middle bed"
    expect tab.texts(css(".is-met strong")) == ["Mrs Okafor", "Dr Lindqvist"]
    expect tab.texts(css(".is-met b")) == ["Gets B", "Gets C"]
  }

  tab.click("Plant the pieces")
  expect tab.has_text(css(".diary"), "You cut a crown into 3 pieces, and lost 2 buds.")
}

fn bud_tally(tab: BrowserTab) -> List<Text> { tab.texts(css(".tally span")) }

test "a living bud on a crumb is said to be swept up, and the diary counts it as lost" {
  set_time_limit(2m)
  tab = lift_heirloom()
  draw(tab, line(-120, 205, -20, 245))
  for is_let_go in [false, true] {
    if is_let_go { tab.pointer_up() }
    expect lettered_weights(tab) == ["A 4,220 g"]
      and tab.has_text(css(".piece-list small"), "8 buds")
    expect swept(tab) == ["Swept up: 2 crumbs, 100 g, with 1 living bud."]
    expect bud_tally(tab) == ["Living buds: 8 kept, 1 swept up, 0 destroyed."]
  }

  cut(tab, line(-270, -90, 190, -210))
  cut(tab, across_heirloom)
  expect lettered_weights(tab) == ["A 1,800 g", "B 2,330 g"]
  expect tab.texts(css(".piece-list small")).map(it => Text(it[..6])) == ["2 buds", "4 buds"]
  expect swept(tab) == ["Swept up: 3 crumbs, 190 g, with 2 living buds."]
  expect bud_tally(tab) == ["Living buds: 6 kept, 2 swept up, 1 destroyed."]
  tab.click("Plant the pieces")
  expect tab.has_text(css(".diary"), "You cut a crown into 2 pieces, and lost 3 buds.")
}

// One row of 400 g, with a bud on its first cell and another on its last.
fn lift_strip() -> BrowserTab { lift_from(game_with("1*" + "1 ".repeat(38) + "1*")) }

test "one line covers the crumbs of every cut, and follows your aim and your undoing" {
  set_time_limit(2m)
  tab = lift_strip()
  cut(tab, line(50, -50, 50, 50))
  draw(tab, line(757, -50, 757, 50))
  expect swept(tab) == ["Swept up: 2 crumbs, 50 g, with 2 living buds."]
  tab.press("escape")
  tab.pointer_up()
  expect swept(tab) == ["Swept up: 1 crumb, 30 g, with 1 living bud."]
  cut(tab, line(757, -50, 757, 50))
  expect lettered_weights(tab) == ["A 350 g"]
    and swept(tab) == ["Swept up: 2 crumbs, 50 g, with 2 living buds."]
  expect tab.count(css(".bud")) == 0
    and tab.has_text(css(".tally"), "0 kept, 2 swept up, 0 destroyed")
  tab.click("Undo cut")
  expect lettered_weights(tab) == ["A 370 g"]
    and swept(tab) == ["Swept up: 1 crumb, 30 g, with 1 living bud."]
  expect tab.count(css(".bud")) == 1
}

test "a crown that's cut into nothing but crumbs is composted only once you've said yes" {
  set_time_limit(2m)
  tab = lift_strip()
  for x in [390, 140, 640] { cut(tab, line(x, -50, x, 50)) }
  expect lettered_weights(tab).is_empty()
    and swept(tab) == ["Swept up: 4 crumbs, 400 g, with 2 living buds."]
  expect tab.count(css(".piece")) == 0
  tab.click("Plant the pieces")
  tab.click("Keep none")
  expect tab.has_text(css(".diary"), "You cut a crown into crumbs, and lost 2 buds.")
}

// The sum of the numbers that come just before this word.
fn total_before(word: Str, lines: [Text]) -> Int {
  words = lines.join(" ").words().list()
  var total = 0
  for i in 1..words.size {
    if words[i].starts_with(word) { total += words[i - 1].to_int() else continue }
  }

  total
}

test "whatever the cuts, the tally counts each living bud once, and keeps just those in the rows" {
  set_time_limit(2m)
  var rng = random.new(each(1, 2, 3))

  // The buds are close together, so that most lines sweep some up or destroy some.
  tab = lift_from(game_with("1*1 1 1*1x1 ".repeat(7)))
  for _ in 0..3 {
    x = rng.between(10, 200) + rng.below(2) * 600
    draw(tab, line(x, -50, x, 50))
    for is_let_go in [false, true] {
      if is_let_go { tab.pointer_up() }
      (tally, contents) = (bud_tally(tab), tab.texts(css(".piece-list small")))
      (kept, swept_up) = (total_before("kept", tally), total_before("swept", tally))
      expect kept == total_before("bud", contents) + total_before("starved", contents)
      expect swept_up == total_before("living", swept(tab))
      expect kept + swept_up + total_before("destroyed", tally) == 14
    }
  }

  expect total_before("swept", bud_tally(tab)) > 0
}
