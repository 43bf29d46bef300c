// Moving the mouse never scrolls the page.
import test_tabs { BrowserTab, css }
import ./legs { open_the_opener }
import ./tabs { logbook, point, prompt }

with test_tabs

fn scrolled(tab: BrowserTab) -> F64 { -tab.bounding_box(css("main")).y }

test "in a short window, pointing at a slab after S leaves the page where it is" {
  tab = open_the_opener()
  tab.resize(1366, each(500, 600))
  tab.press("s")
  tab.scroll_by(css(".choice:focus"), 0.0, -2000.0)
  expect scrolled(tab) == 0.0
  point(tab, 216.0, 356.0)
  expect scrolled(tab) == 0.0
  expect prompt(tab).starts_with("If you go there: Your Hauler steps to A2.")
  tab.press("enter")
  expect logbook(tab).size == 1 and logbook(tab)[0].starts_with("Your Hauler steps to A2.")
}
