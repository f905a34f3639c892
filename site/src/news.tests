import test_tabs { BrowserTab, css, open_tab }
import ./page_helpers { cut }

with test_tabs

// In the order that they were announced. The page has the newest first.
fn notices(tab: BrowserTab) -> List<Text> {
  tab.texts(css(".toast")).map(it => it.replace(" ×", "")).reversed()
}

test "in a spring with four pieces of news, a rosette is announced and the rest are counted" {
  set_time_limit(2m)
  tab = open_tab("/")
  tab.click("Bake a pie for Mrs Okafor")
  tab.click("Lift the middle bed")
  cut(tab, 20.0, -200.0, 20.0, 250.0)
  cut(tab, -220.0, 30.0, 260.0, 40.0)
  cut(tab, -150.0, 200.0, 200.0, -100.0)
  tab.type("Home for piece D", "Mrs Okafor")
  for button in ["Plant the pieces", "On to 1988", "On to 1989"] { tab.click(button) }
  expect notices(tab) == [
    "Your gift to Dr Lindqvist won a rosette at the show.",
    "Your gift to Mrs Okafor missed a rosette at the show, with too much rot (260 g).",
    "And 2 more in the diary.",
  ]

  expect tab.texts(css(".diary p"))[0]
    == [
      "Your gift to Dr Lindqvist won a rosette at the show.",
      "Your gift to Mrs Okafor missed a rosette at the show, with too much rot (260 g).",
      "Dr Lindqvist passed a piece on to Wren.",
      "Mrs Okafor passed a piece on to Bram.",
    ].join(" ")
}
