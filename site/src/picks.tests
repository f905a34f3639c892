import test_tabs { BrowserTab, css }
import ./page_helpers { draw, heirloom_in_four }

with test_tabs

fn pick(tab: BrowserTab, letter: Str, home: Str) { tab.type("Home for piece {letter}", home) }

// The letter, weight and home of each piece that will sprout.
fn rows(tab: BrowserTab) -> List<Text> {
  (letters, weights) = (tab.texts(css(".sprouts .letter")), tab.texts(css(".sprouts strong")))
  List.filled_by(letters.size, i => {
    "{letters[i]} {weights[i]}: {tab.value("Home for piece {letters[i]}")}"
  })
}

// This leaves B and C alone, which become C and D. They're the rows while aiming, and afterward.
fn rows_for_third_cut(tab: BrowserTab) -> List<Text> {
  draw(tab, -150.0, 200.0, 200.0, -100.0)
  aimed = rows(tab)
  tab.pointer_up()
  expect rows(tab) == aimed and tab.is_visible("0 cuts left")
  aimed
}

const suggested_for_six: List<Text> = [
  "A 640 g: Your right bed",
  "C 1,190 g: Dr Lindqvist",
  "D 890 g: Your left bed",
  "E 650 g: Mrs Okafor",
  "F 600 g: Your middle bed",
]

test "a pick that you've replaced doesn't compost a neighbor's gift after the next cut" {
  set_time_limit(2m)
  tab = heirloom_in_four()
  pick(tab, "B", "Mrs Okafor")
  pick(tab, "D", "Your right bed")
  pick(tab, "B", "Dr Lindqvist")
  expect rows_for_third_cut(tab) == suggested_for_six
  expect tab.texts(css(".verdict")) == ["No living bud"]
}

test "a pick whose home you gave away doesn't come back when the other piece is cut up" {
  set_time_limit(2m)
  tab = heirloom_in_four()
  pick(tab, "C", "Mrs Okafor")
  pick(tab, "A", "Mrs Okafor")
  expect rows_for_third_cut(tab) == suggested_for_six
}

test "a piece gets its pick back with its home, if your very next pick moves the same piece on" {
  set_time_limit(2m)
  tab = heirloom_in_four()
  pick(tab, "C", "Your right bed")
  pick(tab, "B", "Your right bed")
  pick(tab, "B", "Dr Lindqvist")
  expect tab.value("Home for piece C") == "Your right bed"
  expect rows_for_third_cut(tab) == [
    "A 640 g: Your left bed",
    "C 1,190 g: Dr Lindqvist",
    "D 890 g: Your right bed",
    "E 650 g: Mrs Okafor",
    "F 600 g: Your middle bed",
  ]
}
