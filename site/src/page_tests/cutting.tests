// Making cuts and undoing them, and what the list says of the pieces.
import test_tabs { css }
import ./page_helpers {
  across_heirloom, aslant_heirloom, cut, down_heirloom, hint_of, lift_heirloom, lift_slab, line,
  quarter, quartered_slab, weights,
}

with test_tabs

test "the hint tells you what to do next, cut by cut" {
  set_time_limit(2m)
  tab = lift_heirloom()
  expect hint_of(tab).replace("\u{a0}", " ")
    == "Drag a line across the crown. Each piece needs a living bud joined to 300 g of healthy root."
  for stroke in [down_heirloom, across_heirloom] {
    cut(tab, stroke)
    expect hint_of(tab) == "The spade goes right through each piece that your line touches."
  }

  cut(tab, aslant_heirloom)
  expect hint_of(tab) == "Check where each piece is going, and then plant them."
}

test "two cuts make four pieces, each described and drawn" {
  tab = lift_slab()
  expect weights(tab) == ["1,600 g"]
  quarter(tab)
  expect weights(tab) == ["400 g", "400 g", "400 g", "400 g"]
  expect tab.texts(css(".piece-list small"))
    == ["2 buds · 20 g rot", "0 buds", "1 bud", "1 bud · 10 g wood"]
  expect tab.texts(css(".verdict")) == ["No living bud"]
  expect tab.texts(css(".tag.sprouts")) == ["A", "C", "D"]
  expect tab.count(css(".piece")) == 4 and tab.count(css(".bud-living")) == 4
  expect tab.is_visible("1 cut left")
}

test "a piece that's short of root says by how much" {
  tab = lift_slab()
  cut(tab, line(235, -50, 235, 200))
  cut(tab, line(400, 93, 275, 93))
  expect tab.texts(css(".verdict")) == ["No living bud", "Needs 80 g more root"]
}

test "a click or a miss costs no cut" {
  tab = lift_slab()
  cut(tab, line(155, 70, 157, 72))
  expect hint_of(tab) == "Hold and drag, to draw a longer line."
  cut(tab, line(0, -80, 300, -60))
  expect hint_of(tab) == "That line didn't part anything, so it cost no cut."
  expect tab.is_visible("3 cuts left") and tab.is_disabled("Undo cut")
}

test "a fourth cut is refused until one is undone" {
  tab = quartered_slab()
  cut(tab, line(60, -60, 60, 30))
  cut(tab, line(250, -60, 250, 30))
  expect weights(tab).size == 5 and tab.is_visible("0 cuts left")
  expect hint_of(tab) == "That's all your cuts. Undo one to try another line."
  tab.click("Undo cut")
  expect weights(tab).size == 4
  cut(tab, line(250, -60, 250, 30))
  expect weights(tab).size == 5
}

test "a crown that's put back is whole when it's lifted again" {
  tab = quartered_slab()
  tab.click("Put it back")
  expect tab.is_focused("Lift the middle bed")
  tab.click("Lift the middle bed")
  expect weights(tab) == ["1,600 g"] and tab.is_disabled("Undo cut")
}
