// What a phone shows without scrolling.
import test_tabs { BoundingBox, BrowserTab, css }
import ./stage { Stage }
import ./story { Setup, Story }
import ./tabs { open_phone, prompt, tap_at }

with test_tabs

fn is_inside(box: BoundingBox, width: Int, height: Int) -> Bool {
  0.0 <= box.x <= F64(width) - box.width and 0.0 <= box.y <= F64(height) - box.height
}

test "a refusal is in view, along with the whole picture" {
  (tab, stage) = (open_phone(Story(Setup {})), Stage(:strait, true))
  tap_at(tab, stage, stage.center(5))
  expect prompt(tab) == "A4 has 1 to spare, and your Hauler weighs 3."
  for box in tab.bounding_boxes(css("canvas, .prompt")) { expect is_inside(box, 375, 667) }
}
