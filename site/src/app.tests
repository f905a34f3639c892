// The page as a whole, as a newcomer meets it. Each part of playing has its own file in
// page_tests/.
import test_tabs { css, open_tab }
import ./page_tests/page_helpers { home_of, press_keys, weights }

with test_tabs

test "the first visit has a crown to lift, and notes on what to do" {
  tab = open_tab("/")
  tab.click("How to play")
  expect tab.has_text(css("dialog"), "Anything of 100 g or less that your cut leaves is a crumb")
  expect tab.has_text(css("dialog"), "joined to 300 g of healthy root")
  expect tab.has_text(css("dialog"), "4 living buds that aren't starved, and at most 100 g of rot.")
  expect tab.has_text(css("dialog"), "A gift that thrives wins a rosette")
  tab.click("Back to the garden")
  tab.click("Lift the middle bed")
  expect tab.is_visible("3 cuts left")
}

test "the README's example gives the figures that it shows, key by key" {
  set_time_limit(2m)
  tab = open_tab("/")
  press_keys(tab, "tab ".repeat(4) + "enter")
  expect weights(tab) == ["4,320 g"] and tab.has_text(css(".piece-list small"), "9 buds")
  press_keys(tab, "enter down down enter")
  expect weights(tab) == ["2,180 g", "2,140 g"]
  press_keys(tab, "up up left left left enter " + "right ".repeat(6) + "enter")
  expect weights(tab) == ["990 g", "1,190 g", "940 g", "1,200 g"]
  expect tab.texts(css(".piece-list small")).map(it => Text(it.cut_text(" · ").0))
    == ["2 buds", "1 bud", "1 bud", "4 buds"]
  expect tab.texts(css(".tally span")) == ["Living buds: 8 kept, 1 destroyed."]
  expect ["A", "B", "C", "D"].map(letter => home_of(tab, letter))
    == ["Mrs Okafor", "Dr Lindqvist", "Your left bed", "Your middle bed"]
  press_keys(tab, "tab ".repeat(9) + "enter")
  expect tab.texts(css("header dd"))[1] == "2 of 15"
  press_keys(tab, "enter enter")
  expect tab.texts(css("header dd"))[..2].list() == ["1989", "3 of 15"]
  expect tab.texts(css(".diary p"))[0].ends_with(
    "Your gift to Dr Lindqvist won a rosette at the show. Dr Lindqvist passed a piece on to Wren."
  )
}

test "no run of clicks breaks the page" {
  set_time_limit(2m)
  open_tab("/").run_random_steps(80)
}
