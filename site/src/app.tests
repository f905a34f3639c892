import test_tabs { open_tab }

with test_tabs

test "the first visit has a crown to lift" {
  tab = open_tab("/")
  tab.click("Lift the middle bed")
  expect tab.is_visible("3 cuts left")
}
