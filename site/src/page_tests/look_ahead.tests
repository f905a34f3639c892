// Looking ahead, and each row's word on whether its piece will thrive.
import test_tabs { BrowserTab, css }
import ../rules/game { Game }
import ../rules/helpers { game_with, overgrown, slab }
import ./page_helpers {
  across_slabs_left_half, cut, down_slab, draw, heirloom_cut_by_keys, home_of, lift_from, lift_slab,
  line, open_game, pick, press_keys, quartered_slab, weights,
}

with test_tabs

test "a bed's next three springs are drawn at one scale, each under today's outline" {
  tab = open_game(game_with(slab))
  today = tab.attribute(css(".bed .root"), "d")
  tab.click("Look ahead at the middle bed")
  expect tab.texts(css(".spring h3")) == ["1988", "1989", "1990"] and tab.count(css(".death")) == 0

  // It puts on five knobs a year until it's crowded, and then two.
  expect tab.texts(css(".spring dd:first-of-type")) == ["2,400 g", "3,200 g", "3,520 g"]
  for n in 1..=3 {
    expect tab.attribute(css(".spring:nth-child({n}) .outline"), "d") == today
    expect tab.attribute(css(".spring:nth-child({n}) svg"), "viewBox")
      == tab.attribute(css(".spring:first-child svg"), "viewBox")
  }
}

test "a plant that will die says when, and shows nothing later" {
  tab = open_game(game_with(overgrown(4)))
  tab.click("Look ahead at the middle bed")
  expect tab.texts(css(".spring h3")) == ["1988"]
  expect tab.texts(css(".death")) == ["It dies in 1989, of age and rot."]
}

test "a starved bud is counted apart, and gives no stalks" {
  tab = open_game(game_with("1*" + "1 ".repeat(470) + "= 1*"))
  tab.click("Look ahead at the middle bed")
  expect tab.texts(css(".spring:first-child dt"))
    == ["Weight", "Buds", "Starved buds", "Wood", "Rot", "Stalks in your bed"]
  figures = tab.texts(css(".spring:first-child dd"))
  expect figures[..4].list() == ["4,730 g", "1", "1", "10 g"] and figures[5] == "1"
}

// All that's drawn of one crown: its root by age, its wood and rot, and each bud.
fn drawing(tab: BrowserTab, within: Str) -> List<Text?> {
  layers = List.filled_by(8, i => tab.attribute(css("{within} .flesh > :nth-child({i + 1})"), "d"))
  buds = List.filled_by(tab.count(css("{within} .bud")), i => {
    bud = css("{within} .crown > g:nth-of-type({i + 2})")
    some("{tab.attribute(bud, "class") else ""} {tab.attribute(bud, "transform") else ""}")
  })

  layers + buds.sorted_by(bud => bud else "")
}

fn shown(tab: BrowserTab, rank: Int) -> (List<Text?>, List<Text>) {
  spring = ".spring:nth-child({rank})"
  (drawing(tab, spring), tab.texts(css("{spring} :is(h3, dd)")))
}

test "a piece grows in your bed into just what was shown, with a reload each year" {
  set_time_limit(2m)
  tab = heirloom_cut_by_keys()
  tab.click("Look ahead at piece A")
  springs = [shown(tab, 1), shown(tab, 2), shown(tab, 3)]
  tab.click("Close")
  pick(tab, "A", "Your middle bed")
  tab.click("Plant the pieces")
  for (picture, figures) in springs {
    [year, grams, buds, wood, rot, stalks] = figures else panic("a figure is missing")
    tab.click("On to {year}")
    tab.reload()
    expect drawing(tab, ".bed:nth-child(2)") == picture
    expect tab.has_text(css(".bed:nth-child(2) h3"), ", {grams}")
    expect tab.texts(css(".bed:nth-child(2) p"))
      == ["{buds} buds · {wood} wood · {rot} rot {stalks} stalks to come"]
    if year == "1988" {
      tab.click("Look ahead at the middle bed")
      expect shown(tab, 1) == springs[1] and shown(tab, 2) == springs[2]
      tab.click("Close")
    }
  }
}

test "each row says whether its piece will thrive, by the figures of its second spring" {
  set_time_limit(2m)
  tab = heirloom_cut_by_keys()
  expect tab.texts(css(".outlook")) == [
    "Falls short in 1989: too much rot (300 g)",
    "Will thrive",
    "Falls short in 1989: only 3 buds and too much rot (330 g)",
    "Falls short in 1989: too much rot (420 g)",
  ]

  for (letter, buds, rot) in [("A", "5", "300 g"), ("B", "4", "40 g"), ("C", "3", "330 g")] {
    tab.click("Look ahead at piece {letter}")
    figures = tab.texts(css(".spring:nth-child(2) dd"))
    expect figures[1] == buds and figures[figures.size - 2] == rot
    tab.click("Close")
  }
}

test "a piece that won't survive the winter says so in its row, and has no pictures" {
  // Its only bud is on root that's about to turn to wood, and it's too large to put on more.
  row = "5 ".repeat(20) + "\n " + "5 ".repeat(20) + "\n"
  tab = lift_from(Game { ..game_with("5*" + row[2..] + row.repeat(12)), year: 1990 })
  cut(tab, line(375, -50, 375, 480))
  expect tab.texts(css(".outlook")) == ["Dies in 1991"]
  tab.click("Look ahead at piece B")
  expect tab.texts(css(".death")) == ["It dies in 1991, of age and rot."]
  expect tab.count(css("dialog svg")) == 0
}

test "while you aim, only the pieces that the line would change wait for their outlook" {
  tab = lift_slab()
  cut(tab, down_slab)
  right_half = tab.texts(css(".future"))[0]
  draw(tab, across_slabs_left_half)
  waiting = "Finish the cut to see how it will do."
  expect tab.texts(css(".future")) == [right_half, waiting, waiting]
  tab.pointer_up()
  expect tab.count(css(".outlook")) == 3
}

test "looking ahead by keyboard changes no cut, pick or save, and gives the focus back" {
  set_time_limit(2m)
  tab = quartered_slab()
  pick(tab, "A", "Your right bed")
  expect tab.is_visible("Look ahead at piece C") and not tab.is_visible("Look ahead at piece B")
  (rows, save) = (tab.texts(css(".piece-list li")), tab.stored(:local, "rhubarb"))
  tab.press_in("Home for piece A", "tab")
  tab.press("enter")
  expect tab.is_visible("Looking ahead: piece A")
  press_keys(tab, each("escape", "tab enter"))
  expect tab.count(css("dialog")) == 0 and tab.is_focused("Look ahead at piece A")
  expect tab.texts(css(".piece-list li")) == rows and tab.stored(:local, "rhubarb") == save
  expect home_of(tab, "A") == "Your right bed"
  tab.press_in("Undo cut", "enter")
  expect weights(tab) == ["800 g", "800 g"]
}

test "a piece grows next door into just what was shown, and wins just if its row said so" {
  set_time_limit(2m)
  (letter, verdict) = each(
    ("A", "missed a rosette at the show, with too much rot\u{a0}(300\u{a0}g)"),
    ("B", "won a rosette at the show"),
  )

  tab = heirloom_cut_by_keys()
  tab.click("Look ahead at piece {letter}")
  (picture, _) = shown(tab, 1)
  tab.click("Close")
  pick(tab, "C", "Compost")
  pick(tab, "D", "Your right bed")
  pick(tab, letter, "Mrs Okafor")
  tab.click("Plant the pieces")
  tab.click("Bake a pie for Mrs Okafor")
  tab.click("On to 1988")
  tab.click("Visit Mrs Okafor")
  expect drawing(tab, ".visit") == picture
  tab.click("Close")
  tab.click("On to 1989")
  expect tab.has_text(css(".diary"), "Your gift to Mrs Okafor {verdict}.")
  expect tab.count(css("[aria-label='Visit Mrs Okafor'] .rosette")) == Int(letter == "B")
}
