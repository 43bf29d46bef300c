// Moving the mouse never scrolls the page.
import test_tabs { BrowserTab, css }
import ./game { Game }
import ./match_helpers { narrows_match }
import ./page_helpers { logbook, on_canvas, open_game, prompt, resume }
import ./stage { Point, Stage }
import ./story_helpers { wander }

with test_tabs

fn scrolled(tab: BrowserTab) -> F64 { -tab.bounding_box(css("main")).y }

// This takes a point of the window. Pointing into the canvas would scroll all of it into view
// first.
fn move_to(tab: BrowserTab, at: Point) {
  frame = tab.bounding_box(css("main"))
  tab.point_at(css("main"), at.x - frame.x, at.y - frame.y)
}

fn in_window(tab: BrowserTab, at: Point) -> Point {
  canvas = tab.bounding_box(css("canvas"))
  on_canvas(tab, at).plus(canvas.x, canvas.y)
}

test "in a short window, pointing at a slab after S leaves the page where it is" {
  tab = open_game(narrows_match)
  tab.resize(1366, each(500, 600))
  tab.press("s")
  tab.scroll_by(css(".choice:focus"), 0.0, -2000.0)
  expect scrolled(tab) == 0.0
  move_to(tab, in_window(tab, Point(216.0, 356.0)))
  expect scrolled(tab) == 0.0
  expect prompt(tab).starts_with("If you go there: Your Hauler steps to A2.")
  tab.press("enter")
  expect logbook(tab).size == 1 and logbook(tab)[0].starts_with("Your Hauler steps to A2.")
}

// Where the middle of each step button, and of each of the Hauler's next slabs, is in the window.
fn previewing_points(tab: BrowserTab, stage: Stage, game: Game) -> List<Point> {
  steps = game.steps().filter(step => step.walker == :west_hauler)
  steps.map(step => in_window(tab, stage.center(step.to)))
    + tab.bounding_boxes(css(".choice")).map(box => Point(box.x + 9.0, box.y + box.height / 2.0))
}

type Scroll = to_the_top | to_the_buttons | to_the_bottom

// One of the Hauler's previews here is much longer than the others, so the page's height
// changes as the mouse moves.
test "the mouse never scrolls the page, in any window, from any place, whatever has the focus" {
  set_time_limit(120s)
  (width, height) = each((280, 667), (375, 667), (800, 500), (1000, 900), (1366, 500))
  scroll = each(Scroll.all)
  told = wander(:narrows, 21, 6)
  tab = resume(told)
  tab.resize(width, height)
  for key in ["3", "s"] {
    tab.point_at(css("main"), 1.0, scrolled(tab) + 1.0)
    tab.press(key)
    tab.scroll_by(css("main"), 0.0, match scroll {
      :to_the_top => -5000.0
      :to_the_buttons => tab.bounding_box(css(".turn")).y + 2.0
      :to_the_bottom => 5000.0
    })

    before = scrolled(tab)
    points = previewing_points(tab, Stage(:narrows, width <= 700), told.game())
    for at in points + points.reversed() {
      if not (0.0 < at.y < F64(height)) { continue }
      move_to(tab, at)
      expect scrolled(tab) == before
      expect prompt(tab).starts_with("If you go there: ")
    }
  }
}
