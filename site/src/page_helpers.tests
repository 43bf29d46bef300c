// Helpers that open the page, play on it and read it back.
import test_tabs { BrowserTab, becomes_true, css, open_blank_tab }
import ./bridge { Span }
import ./contest { Kind }
import ./rival { Skill }
import ./stage { Point }
import ./story { Story }
import ./story_helpers { save_of }

// Few frames are drawn, so that whole games are quick.
pub fn open_page(
  save: Str? = none,
  width: Int = 1280,
  height: Int = 900,
  has_touch_screen: Bool = false,
) -> BrowserTab {
  tab = open_blank_tab()
  if has_touch_screen { tab.add_touch_screen() }
  if save is not none { tab.store(:local, "crossing", save) }
  tab.resize(width, height)
  tab.set_frame_rate(1)
  tab.visit("/")
  tab
}

// Opens the page partway through a game.
pub fn resume(story: Story) -> BrowserTab { open_page(save: save_of(story)) }

pub fn open_phone(save: Str? = none, width: Int = 375, height: Int = 667) -> BrowserTab {
  open_page(save: save, width: width, height: height, has_touch_screen: true)
}

// What to enter in "New crossing". The tick box stays as it opens, unless it's toggled.
pub data Form {
  span: Span,
  number: Int,
  skill: Skill = :gentle,
  kind: Kind = :one_crossing,
  toggles_box: Bool = false,
}

pub const number_field = css("dialog input[inputmode]")
pub const page_first_box = "The page goes first"

// This stops short of "Set out".
pub fn fill_in(tab: BrowserTab, form: Form) {
  tab.click("New crossing")
  tab.type("Water", form.span.name)
  tab.type("Rival", form.skill.name)
  tab.type("Play", form.kind.name)
  tab.type(number_field, "{form.number}")
  if form.toggles_box { tab.click(page_first_box) }
}

pub fn set_out(tab: BrowserTab, form: Form) {
  fill_in(tab, form)
  tab.click("Set out")
}

pub fn open_game(form: Form) -> BrowserTab {
  tab = open_page()
  set_out(tab, form)
  tab
}

// Waits until there's something for the person to do.
pub fn settle(tab: BrowserTab) {
  expect becomes_true(30s, () => heading(tab) == "Your move" or tab.is_visible(css(".ending")))
}

// Steps whichever walker is picked, by the step's button, and waits for the page's reply.
pub fn go_to(tab: BrowserTab, place: Str) {
  tab.click("To {place}")

  // A mouse that rests on a step button would preview it.
  tab.hover(css("h1"))
  settle(tab)
}

pub fn walk(tab: BrowserTab, title: Str, places: [Str]) {
  for place in places {
    pick(tab, title)
    go_to(tab, place)
  }
}

// The stage is 1200 units wide, or 560 when it's upright. This is how many pixels a unit takes.
pub fn canvas_scale(tab: BrowserTab) -> F64 {
  canvas = tab.bounding_box(css("canvas"))
  canvas.width / if canvas.width < canvas.height { 560.0 } else { 1200.0 }
}

// Where a point of the stage is, in pixels from the canvas's corner.
pub fn on_canvas(tab: BrowserTab, at: Point) -> Point {
  scale = canvas_scale(tab)
  Point(at.x * scale, at.y * scale)
}

pub fn hover_at(tab: BrowserTab, at: Point) {
  Point { x, y } = on_canvas(tab, at)
  tab.point_at(css("canvas"), x, y)
}

pub fn click_at(tab: BrowserTab, at: Point) {
  hover_at(tab, at)
  tab.pointer_down()
  tab.pointer_up()
}

pub fn tap_at(tab: BrowserTab, at: Point) {
  Point { x, y } = on_canvas(tab, at)
  tab.finger_down(css("canvas"), x, y)
  tab.finger_up()
}

// Unlike the others, this takes pixels from the canvas's corner, as a browser measures a slide.
pub fn slide_finger(tab: BrowserTab, from: Point, to: Point) {
  tab.finger_down(css("canvas"), from.x, from.y)
  tab.finger_move(css("canvas"), to.x, to.y)
  tab.finger_up()
}

pub fn pick(tab: BrowserTab, title: Str) { tab.click(css(".west .walker b", text: title)) }
pub fn picked(tab: BrowserTab) -> List<Text> { tab.texts(css(".walker[aria-pressed=true] b")) }
pub fn logbook(tab: BrowserTab) -> List<Text> { tab.texts(css(".logbook li")) }
pub fn prompt(tab: BrowserTab) -> Text { tab.texts(css(".prompt")).join("") }
pub fn heading(tab: BrowserTab) -> Text { tab.texts(css(".turn h2")).join("") }
