// The first bridge begins with slabs A1 to A4, which are 3, 4, 5 and 1 thick.
import test_tabs { css, wait }
import ./tabs { heading, logbook, open_page, pick, prompt, walk }

with test_tabs

test "each walker is offered just the slabs that bear it" {
  tab = open_page()
  expect heading(tab) == "Your move"
  expect tab.texts(css(".choice")) == ["To A1", "To A2", "To A3"]
  pick(tab, "Scout")
  expect tab.texts(css(".choice")) == ["To A1", "To A2", "To A3", "To A4"]
}

test "the page answers a step, and both are logged" {
  tab = open_page()
  walk(tab, "A3")
  expect logbook(tab) == [
    "The page's Hauler steps to G2. Your Hauler must find another way.",
    "Your Hauler steps to A3. The page's Hauler must find another way.",
  ]
  expect tab.texts(css(".walker small"))
    == ["at home", "at home", "on A3", "at home", "at home", "on G2"]
}

test "pointing at a step says what it would do, and doesn't take it" {
  tab = open_page()
  walk(tab, "A3")
  tab.hover("To B3")
  expect prompt(tab).starts_with("If you go there: Your Hauler steps to B3. A3 thins to 2.")
  expect logbook(tab).size == 2
}
