// On the first bridge, the columns are 128 apart from x = 216, and A1 to A4 are 114 apart from
// y = 185.
import test_tabs { BrowserTab, css, wait }
import ./match_helpers { narrows_crossing }
import ./page_helpers {
  Form, canvas_scale, click_at, go_to, hover_at, logbook, on_canvas, open_game, open_page, pick,
  picked, prompt, resume, walk,
}
import ./story_helpers { before_the_rescue }

with test_tabs

test "a walker is picked and moved on the canvas" {
  tab = open_page()
  click_at(tab, Point(80.0, 235.0))
  hover_at(tab, Point(216.0, 527.0))
  expect prompt(tab).starts_with("If you go there: Your Scout steps to A4.")
  click_at(tab, Point(216.0, 527.0))
  expect logbook(tab) == ["Your Scout steps to A4."]
}

test "a step onto thin ice or too far is explained, and not taken" {
  tab = open_page()
  click_at(tab, Point(216.0, 527.0))
  expect prompt(tab) == "A4 has 1 to spare, and your Hauler weighs 3."
  click_at(tab, Point(600.0, 356.0))
  expect prompt(tab) == "Your Hauler can't reach D2 in one step."
  expect logbook(tab).is_empty()
}

test "a second step isn't taken before the page has moved" {
  tab = open_page()
  click_at(tab, Point(216.0, 413.0))
  click_at(tab, Point(344.0, 470.0))
  wait(5s)
  expect logbook(tab).size == 2
}

test "on a phone the bridge stands upright, and fits" {
  tab = open_page(width: 360)
  expect not tab.overflows_horizontally(css("html"))
  click_at(tab, Point(354.0, 586.0))
  expect logbook(tab)[0].starts_with("Your Hauler steps to A3.")
}

test "the bridge turns upright as the window narrows to 700, and play goes on" {
  tab = open_game(narrows_crossing)
  walk(tab, "Hauler", ["A1"])
  pick(tab, "Porter")
  for width in [701, 700] {
    tab.resize(width, 900)
    canvas = tab.bounding_box(css("canvas"))
    expect (canvas.width > canvas.height) == (width == 701) and picked(tab) == ["Porter"]
  }

  click_at(tab, Point(280.0, 586.0))
  expect logbook(tab)[0] == "Your Porter steps to A2."
}

fn color(tab: BrowserTab, x: F64, y: F64) -> Text {
  at = on_canvas(tab, Point(x, y))
  pixel = tab.color_at(css("canvas"), at.x, at.y)
  "#{pixel.r.hex(2)}{pixel.g.hex(2)}{pixel.b.hex(2)}"
}

// Reads a slab's thickness from the shade of its top. 0 is water, and 6 is that or more.
fn shade(tab: BrowserTab, x: F64, y: F64) -> Int {
  shades: List<Text> = ["#6aa9c4", "#8fc8de", "#b4e0ef", "#cdecf7", "#e0f4fb", "#f4fcff"]

  // A crack may run through any one point.
  found =
    [-33.0, -28.0, 28.0, 33.0].filter_map(aside => shades.find(color(tab, x + aside, y + 2.0)))
  (found.first() else -1) + 1
}

test "the canvas shows each slab's thickness, and just the links that there are" {
  tab = open_page()
  wait(1s)
  expect [185.0, 299.0, 413.0, 527.0].map(y => shade(tab, 216.0, y)) == [3, 4, 5, 1]
  expect [242.0, 356.0, 470.0].map(y => shade(tab, 344.0, y)) == [4, 2, 6]
  expect [185.0, 299.0, 413.0, 527.0].map(y => shade(tab, 984.0, y)) == [1, 5, 4, 3]

  // A2 is joined to B1, and not to B2.
  expect color(tab, 280.0, 270.0) == "#a9d6e8" and color(tab, 280.0, 327.0) != "#a9d6e8"
}

test "the canvas shows a walker on its slab, and the slab thinner or gone once it's left" {
  (slab, y, before, after) = each(("A1", 185.0, 3, 0), ("A2", 299.0, 4, 1))
  coat = "#ff9d42"
  tab = open_page()
  go_to(tab, slab)
  wait(1s)
  expect shade(tab, 216.0, y) == before and color(tab, 206.0, y - 23.0) == coat
  go_to(tab, "B1")
  wait(1s)
  expect shade(tab, 216.0, y) == after and color(tab, 206.0, y - 23.0) != coat
  expect color(tab, 334.0, 219.0) == coat

  // The neck to B1 goes when the slab does.
  expect (color(tab, 280.0, (y + 242.0) / 2.0) == "#a9d6e8") == (after > 0)
}

// Reads a slab's thickness from the deepest of the layers in its edge.
fn layers(tab: BrowserTab, x: F64, y: F64) -> Int {
  shades: List<Text> = [
    "#5aabd3", "#318cb9", "#3a9acb", "#297499", "#2e83ad", "#205b79", "#256b8d", "#184359",
    "#1d526d",
  ]
  found = List.filled_by(24, i => color(tab, x, y + 26.0 + 2.0 * F64(i)))
  (found.filter_map(seen => shades.find(seen)).max() else -1) + 1
}

// Which points of a numeral-sized patch are dark.
fn ink(tab: BrowserTab, x: F64, y: F64) -> List<Bool> {
  scale = canvas_scale(tab)
  List.filled_by(77, i => {
    (across, down) = (2.0 * F64(i % 7 - 3), 2.0 * F64(i / 7 - 5))
    tab.color_at(css("canvas"), (x + across) * scale, (y + down) * scale).g < 110
  })
}

fn has_ink(patch: [Bool]) -> Bool { 5 <= patch.count(is_dark => is_dark) <= 65 }

fn difference(a: [Bool], b: [Bool]) -> Int {
  List.filled_by(a.size, i => a[i] != b[i]).count(differs => differs)
}

// picture.tests reads what the text says. These two see that it shows, whatever the font.
test "6, 7 and 8 can be told apart, by their layers and by their numerals" {
  set_time_limit(120s)
  tab = open_game(Form { span: :narrows, number: 1751 })
  tab.hover(css("h1"))
  wait(1s)
  thick_slabs = [(600.0, 356.0), (408.0, 280.0), (984.0, 204.0)]  // These are C2, B1 and E1.
  expect thick_slabs.map(((x, y)) => layers(tab, x, y)) == [6, 7, 8]

  numerals = thick_slabs.map(((x, y)) => ink(tab, x, y + 5.0))
  expect numerals.all(numeral => has_ink(numeral))
  for (x, y, thickness) in [(792.0, 432.0, 7), (216.0, 508.0, 8)] {
    twin = ink(tab, x, y + 5.0)
    expect [6, 7, 8].min_by(units => difference(twin, numerals[units - 6])) == thickness
  }
}

test "a ridden slab's numerals and its tags show over everything else" {
  set_time_limit(120s)
  tab = resume(before_the_rescue())
  tab.hover("To D1")
  wait(1s)

  // D2 is at (792, 432).
  expect has_ink(ink(tab, 778.0, 446.0)) and has_ink(ink(tab, 806.0, 446.0))
  for (y, shade) in [(428.0, "#ffb3ba"), (468.0, "#ffe066")] {
    strip = List.filled_by(40, i => color(tab, 772.0 + F64(i), y))
    expect strip.has(shade) and strip.any(seen => seen < "#80")
  }
}

test "a hint doesn't hide why a step was refused" {
  tab = open_page()
  tab.click("Hint")
  click_at(tab, Point(600.0, 356.0))
  expect prompt(tab).ends_with("can't reach D2 in one step.")
}

// Which of the two rings' colors are found at a slab's rim, in the Narrows.
fn ring_colors(tab: BrowserTab, x: F64, y: F64) -> List<Text> {
  rim = List.filled_by(
    48,
    i => color(tab, x - 46.0 - 2.0 * F64(i % 12), y - 9.0 + 6.0 * F64(i / 12)),
  )
  rings: List<Text> = ["#ff9d42", "#ff5d6c"]
  rings.filter(ring => rim.has(ring))
}

test "a safe step has an orange ring, a costly one a red ring, and a slab that's full has none" {
  set_time_limit(120s)
  tab = resume(before_the_rescue())
  wait(1s)

  // These are D1, B2 and D2, which are all joined to the Scout's slab.
  expect ring_colors(tab, 792.0, 280.0) == ["#ff9d42"]
  expect ring_colors(tab, 408.0, 432.0) == ["#ff5d6c"]
  expect ring_colors(tab, 792.0, 432.0) == []
}

test "a ridden slab's name shows over its ring" {
  tab = open_page()
  go_to(tab, "A3")
  tab.press("2")
  wait(1s)

  // The plate is dark, and the ring passes behind its left end.
  strip = List.filled_by(24, i => color(tab, 166.5 + F64(i), 428.0))
  expect strip.has("#0c2f4d") and strip.any(seen => seen > "#c0") and not strip.has("#ff9d42")
}
