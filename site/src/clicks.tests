// What counts as a click in the picture. On The Narrows, A1 is at (216, 204) and A2 at (216, 356),
// and the Porter waits at (80, 356).
import test_tabs { BrowserTab, css }
import ./legs { open_the_opener, settle }
import ./stage { Point }
import ./tabs { logbook, point, press }

with test_tabs

const porter = Point(80.0, 356.0)
const a1 = Point(216.0, 204.0)
const a2 = Point(216.0, 356.0)
const sky = Point(600.0, 20.0)

fn drag(tab: BrowserTab, from: Point, to: Point) {
  point(tab, from.x, from.y)
  tab.pointer_down()
  point(tab, to.x, to.y)
  tab.pointer_up()
}

fn picked(tab: BrowserTab) -> List<Text> { tab.texts(css(".walker[aria-pressed=true] b")) }

test "a drag to a slab takes no step, and a click that wobbles does" {
  tab = open_the_opener()
  for from in [porter, a1, sky] {
    drag(tab, from, a2)
    expect logbook(tab).is_empty() and picked(tab) == ["Hauler"]
  }

  press(tab, porter.x, porter.y)
  drag(tab, a2, a2.plus(5.0, 0.0))
  settle(tab)
  expect logbook(tab) == ["The page's Scout steps to E2.", "Your Porter steps to A2."]
}
