// Helpers that open the page, play on it and read it back.
import test_tabs { BrowserTab, becomes_true, css, open_blank_tab }
import ./bridge { Span }
import ./contest { Kind }
import ./rival { Skill }
import ./stage { Point, Stage }
import ./story { Story }
import ./story_helpers { save_of }

// Few frames are drawn, so that whole games are quick.
pub fn open_page(width: Int = 1280, save: Str? = none) -> BrowserTab {
  tab = open_blank_tab()
  if save is not none { tab.store(:local, "crossing", save) }
  tab.resize(width, 900)
  tab.set_frame_rate(1)
  tab.visit("/")
  tab
}

// What to enter in "New crossing". The tick box stays as it opens, unless it's toggled.
pub data Form {
  span: Span,
  number: Int,
  skill: Skill = :gentle,
  kind: Kind = :one_crossing,
  toggles_box: Bool = false,
}

pub const number_field = css("dialog input[inputmode]")
pub const page_first_box = "The page goes first"

// This stops short of "Set out".
pub fn fill_in(tab: BrowserTab, form: Form) {
  tab.click("New crossing")
  tab.type("Water", form.span.name)
  tab.type("Rival", form.skill.name)
  tab.type("Play", form.kind.name)
  tab.type(number_field, "{form.number}")
  if form.toggles_box { tab.click(page_first_box) }
}

pub fn set_out(tab: BrowserTab, form: Form) {
  fill_in(tab, form)
  tab.click("Set out")
}

pub fn open_game(form: Form) -> BrowserTab {
  tab = open_page()
  set_out(tab, form)
  tab
}

// Opens the page partway through a game.
pub fn resume(story: Story, width: Int = 1280) -> BrowserTab {
  open_page(width: width, save: save_of(story))
}

pub fn open_phone(story: Story, width: Int = 375, height: Int = 667) -> BrowserTab {
  open_touch_screen(save_of(story), width, height)
}

pub fn open_touch_screen(save: Str, width: Int, height: Int) -> BrowserTab {
  tab = open_blank_tab()
  tab.add_touch_screen()
  tab.store(:local, "crossing", save)
  tab.resize(width, height)
  tab.set_frame_rate(1)
  tab.visit("/")
  tab
}

// Waits until there's something for the person to do.
pub fn settle(tab: BrowserTab) {
  expect becomes_true(30s, () => heading(tab) == "Your move" or tab.is_visible(css(".ending")))
}

// Steps whichever walker is picked, by the step's button, and waits for the page's reply.
pub fn go_to(tab: BrowserTab, place: Str) {
  tab.click("To {place}")

  // A mouse that rests on a step button would preview it.
  tab.hover(css("h1"))
  settle(tab)
}

pub fn walk(tab: BrowserTab, title: Str, places: [Str]) {
  for place in places {
    pick(tab, title)
    go_to(tab, place)
  }
}

// Points at the canvas, in the units of a stage that's `width` wide.
pub fn point(tab: BrowserTab, x: F64, y: F64, width: F64 = 1200.0) {
  scale = tab.bounding_box(css("canvas")).width / width
  tab.point_at(css("canvas"), x * scale, y * scale)
}

pub fn press(tab: BrowserTab, x: F64, y: F64, width: F64 = 1200.0) {
  point(tab, x, y, width: width)
  tab.pointer_down()
  tab.pointer_up()
}

// Taps a point of the stage with a finger.
pub fn tap_at(tab: BrowserTab, stage: Stage, at: Point) {
  scale = tab.bounding_box(css("canvas")).width / stage.width()
  tab.finger_down(css("canvas"), at.x * scale, at.y * scale)
  tab.finger_up()
}

pub fn pick(tab: BrowserTab, title: Str) { tab.click(css(".west .walker b", text: title)) }
pub fn logbook(tab: BrowserTab) -> List<Text> { tab.texts(css(".logbook li")) }
pub fn prompt(tab: BrowserTab) -> Text { tab.texts(css(".prompt")).join("") }
pub fn heading(tab: BrowserTab) -> Text { tab.texts(css(".turn h2")).join("") }
