// What a phone shows without scrolling.
import test_tabs { BoundingBox, BrowserTab, css }
import ./bridge { Span }
import ./stage { Stage }
import ./story { Setup, Story }
import ./tabs { open_phone, prompt, tap_at, wander }

with test_tabs

const three_lines = 60.0

fn is_inside(box: BoundingBox, width: Int, height: Int) -> Bool {
  0.0 <= box.x <= F64(width) - box.width and 0.0 <= box.y <= F64(height) - box.height
}

test "a refusal is in view, along with the whole picture" {
  (tab, stage) = (open_phone(Story(Setup {})), Stage(:strait, true))
  tap_at(tab, stage, stage.center(5))
  expect prompt(tab) == "A4 has 1 to spare, and your Hauler weighs 3."
  for box in tab.bounding_boxes(css("canvas, .prompt")) { expect is_inside(box, 375, 667) }

  // The status line keeps room for three lines, however short it is.
  expect tab.bounding_box(css(".prompt")).height == three_lines
}

fn expect_in_view(tab: BrowserTab, span: Span, width: Int, height: Int) {
  expect not tab.overflows_horizontally(css("html"))
  canvas = tab.bounding_box(css("canvas"))
  status = BoundingBox { ..tab.bounding_box(css(".prompt")), height: three_lines }
  for box in [canvas, status] + tab.bounding_boxes(css(":is(.tools, .board, .turn) button")) {
    expect is_inside(box, width, height)
  }

  for box in tab.bounding_boxes(css(".masthead, section, button, .prompt")) {
    expect not box.overlaps(canvas)
  }

  // At this scale, a slab's thickness is written 17 pixels high.
  expect canvas.width / Stage(span, true).width() >= 0.65
}

// Besides starts and ends, these have the longest rows of buttons that there are: six slabs, or a
// bank and four slabs, each with "Finish for me".
test "all that play needs is in view, nothing covers the ice, and a preview moves nothing" {
  set_time_limit(120s)
  (width, height) = each((375, 667), (390, 800))
  told = each(
    wander(:narrows, 9999, 0),
    wander(:sound, 1, 0),
    wander(:strait, 1, 0),
    wander(:narrows, 193, 27),
    wander(:strait, 9143, 25),
    wander(:sound, 2, 546),
  )
  tab = open_phone(told, width: width, height: height)
  tab.press("1")
  expect_in_view(tab, told.setup.span, width, height)
  fixtures = css("canvas, .choice")
  before = tab.bounding_boxes(fixtures)
  for button in tab.texts(css(".choice")) {
    tab.tap(button)
    expect prompt(tab).ends_with("Tap again to go.") and tab.bounding_boxes(fixtures) == before
    expect_in_view(tab, told.setup.span, width, height)
  }
}
