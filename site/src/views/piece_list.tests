import test_tabs { BrowserTab, css, open_tab }
import ../page_tests/page_helpers {
  compost_everything, cut, down_slab, heirloom_cut_by_keys, quartered_slab,
}

with test_tabs

test "a crown can't be divided in two tabs at once" {
  first = quartered_slab()
  second = open_tab("/")
  second.click("Lift the middle bed")
  cut(second, down_slab)
  first.click("Plant the pieces")
  expect second.is_visible("The garden changed in another tab, so the crown was put back.")
  expect second.texts(css(".bed h3")) == ["Bare soil", "Just in, 400 g", "Bare soil"]
}

test "a crown that another tab's move has put back isn't composted by a late yes" {
  first = quartered_slab()
  second = open_tab("/")
  compost_everything(first)
  second.click("On to 1988")
  first.click("Keep none")
  expect first.texts(css(".bed h3")) == ["Bare soil", "Growing, 2,400 g", "Bare soil"]
}

test "after the last plant is composted, the keys still lead on" {
  set_time_limit(2m)
  tab = quartered_slab()
  compost_everything(tab)
  tab.press_in("Keep none", "enter")
  expect tab.count(css(":focus")) == 1
  tab.press("tab")
  expect tab.is_focused("Begin with a new clump")
}

test "a weight stays on one line with its noun, even on a small phone" {
  tab = heirloom_cut_by_keys()
  tab.resize(320, 640)
  one_line = tab.bounding_box(css(".piece-list li:first-child strong")).height
  for words in ["180 g wood", "390 g wood", "140 g wood", "150 g rot", "100 g rot"] {
    expect tab.bounding_box(css(".piece-list small span", text: words)).height <= one_line
  }
}
