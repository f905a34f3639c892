// The page as a whole, as a newcomer meets it. Each part of playing has its own file in
// page_tests/.
import test_tabs { css, open_tab }

with test_tabs

test "the first visit has a crown to lift, and notes on what to do" {
  tab = open_tab("/")
  tab.click("How to play")
  expect tab.has_text(css("dialog"), "Anything of 100 g or less that your cut leaves is a crumb")
  expect tab.has_text(css("dialog"), "joined to 300 g of healthy root")
  expect tab.has_text(css("dialog"), "4 living buds that aren't starved, and at most 100 g of rot.")
  expect tab.has_text(css("dialog"), "A gift that thrives wins a rosette")
  tab.click("Back to the garden")
  tab.click("Lift the middle bed")
  expect tab.is_visible("3 cuts left")
}

test "no run of clicks breaks the page" {
  set_time_limit(2m)
  open_tab("/").run_random_steps(80)
}
