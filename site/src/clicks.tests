// What counts as a click in the picture. On The Narrows, A1 is at (216, 204) and A2 at (216, 356),
// and the Porter waits at (80, 356).
import test_tabs { BrowserTab, css }
import ./match_helpers { card, narrows_crossing, narrows_match }
import ./page_helpers {
  click_at, hover_at, logbook, on_canvas, open_game, open_page, picked, prompt, set_out, settle,
  slide_finger, tap_at, walk,
}
import ./stage { Point }
import ./story { Setup, Story }
import ./story_helpers { save_of }

with test_tabs

const porter = Point(80.0, 356.0)
const a1 = Point(216.0, 204.0)
const a2 = Point(216.0, 356.0)
const sea = Point(600.0, 570.0)
const sky = Point(600.0, 20.0)

fn drag(tab: BrowserTab, from: Point, to: Point) {
  hover_at(tab, from)
  tab.pointer_down()
  hover_at(tab, to)
  tab.pointer_up()
}

test "a drag to a slab takes no step, and a click that wobbles does" {
  tab = open_game(narrows_match)
  for from in [porter, a1, sky] {
    drag(tab, from, a2)
    expect logbook(tab).is_empty() and picked(tab) == ["Hauler"]
  }

  click_at(tab, porter)
  drag(tab, a2, a2.plus(5.0, 0.0))
  settle(tab)
  expect logbook(tab) == ["The page's Scout steps to E2.", "Your Porter steps to A2."]
}

// The pointer is moved away first, so that a refusal isn't hidden by a preview.
fn state(tab: BrowserTab) -> List<Text> {
  tab.hover(css("h1"))
  logbook(tab) + picked(tab) + [prompt(tab)]
}

test "a press from any one thing to another does nothing, and within one it's a click" {
  set_time_limit(180s)
  (scout, b2) = (Point(80.0, 235.0), Point(408.0, 432.0))
  (west_snow, east_snow) = (Point(40.0, 560.0), Point(1150.0, 560.0))
  things = [scout, porter, a1, a2, b2, west_snow, east_snow, sea]
  from = each(things)
  tab = open_game(narrows_match)
  before = state(tab)
  beyond_the_picture = [Point(-8.0, 560.0), Point(40.0, 640.0), Point(1208.0, 560.0)]
  for to in things.filter(other => other != from) + beyond_the_picture {
    drag(tab, from, to)
    expect state(tab) == before
  }

  drag(tab, from, from.plus(6.0, -4.0))
  expect (state(tab) == before) == (from == sea)
}

// A2's reach ends at x = 280. The browser still calls a slide this short a tap.
test "a finger that slides on to a previewed slab, or off it, doesn't take the step" {
  (from, to) = each((276.0, 284.0), (284.0, 276.0), (268.0, 276.0))
  tab = open_page(
    save: save_of(Story(Setup { span: :narrows, number: 45 }, opener: :west)),
    has_touch_screen: true,
  )
  tap_at(tab, a2)
  slide_finger(tab, on_canvas(tab, Point(from, 362.0)), on_canvas(tab, Point(to, 362.0)))
  expect logbook(tab).size == if max(from, to) < 280.0 { 1 } else { 0 }
}

test "a tap on the open sea or the sky leaves a tap's preview as it is" {
  tab = open_page(has_touch_screen: true)
  set_out(tab, narrows_crossing)
  tab.hover(css("h1"))
  for at in [a1, sea, sky] {
    tap_at(tab, at)
    expect prompt(tab) == "If you go there: Your Hauler steps to A1. Tap again to go."
  }

  tap_at(tab, a1)
  expect logbook(tab) == ["Your Hauler steps to A1."]
}

// Neither the mouse nor two taps get any answer there.
fn expect_no_place(tab: BrowserTab, at: Point) {
  before = state(tab)
  hover_at(tab, at)
  expect before.last() == prompt(tab) and not tab.is_visible(css(".pointing"))
  click_at(tab, at)
  for _ in 0..2 { tap_at(tab, at) }
  expect state(tab) == before
}

test "the sky and the mountains above the west bank are no place, and its snow is" {
  set_time_limit(120s)
  tab = open_game(narrows_match)
  walk(tab, "Hauler", ["A1"])
  for at in [Point(20.0, 20.0), Point(20.0, 120.0), Point(1180.0, 20.0)] {
    expect_no_place(tab, at)
  }

  expect logbook(tab).size == 2
  click_at(tab, Point(40.0, 560.0))
  expect logbook(tab).reversed()[2]
    == "Your Hauler steps to the west bank. A1 melts away. Your Hauler is stranded."
}

test "the sky above the east bank is no place, and its snow is" {
  set_time_limit(120s)
  tab = open_game(narrows_match)
  walk(tab, "Hauler", ["A1"])
  walk(tab, "Porter", ["A2", "B2", "C2", "D1", "E2"])
  expect_no_place(tab, Point(1180.0, 20.0))
  expect logbook(tab).size == 9
  click_at(tab, Point(1150.0, 560.0))
  settle(tab)
  expect card(tab) == ["First leg: you 2, the page 0"]
}
