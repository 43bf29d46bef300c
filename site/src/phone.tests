// What a phone shows without scrolling.
import test_tabs { BoundingBox, BrowserTab, css }
import ./bridge { Span }
import ./match_helpers {
  card, expect_record, lead_on_the_sound, sound_match, standing, win_on_the_sound,
}
import ./page_helpers {
  logbook, number_field, open_page, open_phone, page_first_box, prompt, set_out, settle, tap_at,
}
import ./rival
import ./stage { Stage, slant }
import ./story { Setup, Story }
import ./story_helpers { practice_match_save, save_of, wander }

with test_tabs

const three_lines = 60.0

fn is_inside(box: BoundingBox, width: Int, height: Int) -> Bool {
  0.0 <= box.x <= F64(width) - box.width and 0.0 <= box.y <= F64(height) - box.height
}

test "a refusal is in view, along with the whole picture" {
  (tab, stage) = (open_phone(), Stage(:strait, true))
  tap_at(tab, stage.center(5))
  expect prompt(tab) == "A4 has 1 to spare, and your Hauler weighs 3."
  for box in tab.bounding_boxes(css("canvas, .prompt")) { expect is_inside(box, 375, 667) }

  // The status line keeps room for three lines, however short it is.
  expect tab.bounding_box(css(".prompt")).height == three_lines
}

fn expect_in_view(tab: BrowserTab, span: Span, width: Int, height: Int) {
  expect not tab.overflows_horizontally(css("html"))
  canvas = tab.bounding_box(css("canvas"))
  status = BoundingBox { ..tab.bounding_box(css(".prompt")), height: three_lines }
  wanted = css(":is(.tools, .board, .turn) button, .standing, .ending, .ending :is(h2, p)")
  for box in [canvas, status] + tab.bounding_boxes(wanted) { expect is_inside(box, width, height) }

  for box in tab.bounding_boxes(css(".masthead, .standing, section, button, .prompt")) {
    expect not box.overlaps(canvas)
  }

  // At this scale, a slab's thickness is written 17 pixels high.
  expect canvas.width / Stage(span, true).width() >= 0.65
}

fn finished_match_save(receipt: Str) -> Text {
  first_leg = wander(:sound, 2, 546)
  var return_leg = Story(first_leg.setup, opener: :east)
  while rival.choose(return_leg.game(), :gentle) is some(step) { expect return_leg.play(step) }
  practice_match_save(first_leg, return_leg: return_leg, receipt: receipt)
}

// Besides starts and ends, these have the longest rows of buttons that there are: six slabs, or a
// bank and four slabs, each with "Finish for me". A practice match has the longest line.
test "all that play needs is in view, nothing covers the ice, and a preview moves nothing" {
  set_time_limit(120s)
  (width, height) = each((375, 667), (390, 800))
  told = each(
    wander(:narrows, 9999, 0),
    wander(:sound, 1, 0),
    wander(:strait, 1, 0),
    wander(:narrows, 193, 27),
    wander(:strait, 9143, 25),
    wander(:sound, 2, 546),
  )
  tab = open_phone(
    save: each(save_of(told), practice_match_save(told)),
    width: width,
    height: height,
  )
  tab.press("1")
  expect_in_view(tab, told.setup.span, width, height)
  fixtures = css("canvas, .choice")
  before = tab.bounding_boxes(fixtures)
  for button in tab.texts(css(".choice")) {
    tab.tap(button)
    expect prompt(tab).ends_with("Tap again to go.") and tab.bounding_boxes(fixtures) == before
    expect_in_view(tab, told.setup.span, width, height)
  }
}

test "the last card of a match is in view, whatever it says of the record" {
  (width, height) = each((375, 667), (390, 800))
  save = finished_match_save(each("practice", "repeat", "unsaved", "added"))
  tab = open_phone(save: save, width: width, height: height)
  expect card(tab).size == 3 and not tab.overflows_horizontally(css(".ending"))
  expect_in_view(tab, :sound, width, height)
}

// The Sound's top row is as high as any ice is drawn.
test "no card covers ice, at any size" {
  set_time_limit(120s)
  ended = wander(:sound, 2, 546)
  save = each(save_of(ended), practice_match_save(ended), finished_match_save("repeat"))
  tab = open_page(save: save, has_touch_screen: each(true, false))
  stage = Stage(:sound, false)
  ice_begins = (stage.center(5).y - stage.radius() * slant) / stage.height()
  for (width, height) in [
    (320, 568), (700, 900), (701, 900), (844, 390), (967, 600), (968, 600), (1024, 768),
    (1920, 1080),
  ] {
    tab.resize(width, height)
    (canvas, shown) = (tab.bounding_box(css("canvas")), tab.bounding_box(css(".ending")))
    is_in_the_sky = width > 700 and shown.y + shown.height < canvas.y + canvas.height * ice_begins
    expect is_in_the_sky or not shown.overlaps(canvas)
    expect not tab.overflows_horizontally(css("html"))
  }
}

fn tap_along(tab: BrowserTab, title: Str, places: [Str]) {
  for place in places {
    tab.tap(css(".west .walker b", text: title))
    tab.scroll_by(css("main"), 0.0, -2000.0)
    for _ in 0..2 { tab.tap("To {place}") }
    settle(tab)
    expect_in_view(tab, :sound, 375, 667)
  }
}

test "a match is played by finger, with its line and both cards in view" {
  set_time_limit(180s)
  tab = open_phone()
  set_out(tab, sound_match)

  // A mouse that rests on a step button would preview it.
  tab.hover(css("h1"))
  lead_on_the_sound((title, places) => tap_along(tab, title, places))
  expect card(tab) == ["First leg: you 3, the page 0"]
  tab.tap("Play the return leg")
  settle(tab)
  expect logbook(tab).size == 1 and logbook(tab)[0].starts_with("The page's Porter steps to E3.")
  win_on_the_sound((title, places) => tap_along(tab, title, places))
  expect card(tab) == [
    "You win the match, 3 to 2",
    "For you, the legs went 3 to 0 and 0 to 2.",
    "Added to your record.",
  ]
  expect standing(tab) == "Leg 2 of 2 · You 3, the page 2"
  expect_record(tab, gentle: "1 won, 0 tied, 0 lost")
}

test "the box is ticked by finger, and the crossing that the page opens is played by finger" {
  set_time_limit(180s)
  tab = open_phone()
  tab.tap("New crossing")
  tab.type(number_field, "0")
  tab.tap(page_first_box)
  tab.type("Water", "sound")
  tab.type(number_field, "155")
  tab.tap("Set out")
  settle(tab)
  expect logbook(tab).size == 1 and logbook(tab)[0].starts_with("The page's Porter steps to E3.")
  tap_along(tab, "Hauler", ["A2"])
  tap_along(tab, "Porter", ["A3", "B3", "C2", "D3", "E2", "the east bank"])
  expect logbook(tab).size == 12 and card(tab) == ["You win, 2 to 0"]
}

// A test can't see that a choice is cut off, so this allows 7.5 pixels for each character. The
// longest was measured at 7.2, and the field's padding and arrow take 48.
test "New crossing is in view, with room for each of its choices" {
  (width, height) = each((375, 667), (390, 800))
  tab = open_phone(width: width, height: height)
  tab.tap("New crossing")
  tab.type(number_field, "0")
  for box in tab.bounding_boxes(css("dialog, dialog :is(label, select, input, small, button)")) {
    expect is_inside(box, width, height)
  }

  // If the dialog had to scroll, its form would be nearer to its bottom than to its top.
  (frame, form) = (tab.bounding_box(css("dialog")), tab.bounding_box(css("dialog form")))
  expect frame.height - form.height >= 2.0 * (form.y - frame.y) - 1.0
  expect tab.is_visible("Enter a whole number from 1 to 9999.")
  expect tab.bounding_box(css("dialog label", text: page_first_box)).height >= 44.0

  choices = tab.texts(css("option"))
  expect choices.size == 8
  for choice in choices {
    expect 7.5 * F64(choice.char_count()) + 48.0 <= tab.bounding_box("Rival").width
  }
}
