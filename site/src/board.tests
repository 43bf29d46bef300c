// On the first bridge, the columns are 128 apart from x = 216, and A1 to A4 are 114 apart from
// y = 185.
import test_tabs { BrowserTab, css, wait }
import ./tabs { logbook, open_page, point, press, prompt, walk }

with test_tabs

test "a walker is picked and moved on the canvas" {
  tab = open_page()
  press(tab, 62.0, 245.0)
  point(tab, 216.0, 527.0)
  expect prompt(tab).starts_with("If you go there: Your Scout steps to A4.")
  press(tab, 216.0, 527.0)
  expect logbook(tab) == ["Your Scout steps to A4."]
}

test "a step onto thin ice or too far is explained, and not taken" {
  tab = open_page()
  press(tab, 216.0, 527.0)
  expect prompt(tab) == "A4 has 1 to spare, and your Hauler weighs 3."
  press(tab, 600.0, 356.0)
  expect prompt(tab) == "Your Hauler can't reach D2 in one step."
  expect logbook(tab).is_empty()
}

test "a second step isn't taken before the page has moved" {
  tab = open_page()
  press(tab, 216.0, 413.0)
  press(tab, 344.0, 470.0)
  wait(5s)
  expect logbook(tab).size == 2
}

test "on a phone the bridge stands upright, and fits" {
  tab = open_page(width: 360)
  expect not tab.overflows_horizontally(css("html"))
  press(tab, 324.0, 722.0, width: 520.0)
  expect logbook(tab)[0].starts_with("Your Hauler steps to A3.")
}
