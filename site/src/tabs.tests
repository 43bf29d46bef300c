// Helpers for the page tests.
import json { Json }
import random
import test_tabs { BrowserTab, css, open_blank_tab, wait }
import ./bridge { BridgeNumber, Span }
import ./game { Step }
import ./stage { Point, Stage }
import ./story { Setup, Story, replay }

// Few frames are drawn, so that whole games are quick.
pub fn open_page(width: Int = 1280, save: Str? = none) -> BrowserTab {
  tab = open_blank_tab()
  if save is not none { tab.store(:local, "crossing", save) }
  tab.resize(width, 900)
  tab.set_frame_rate(1)
  tab.visit("/")
  tab
}

pub const number_field = css("dialog input[inputmode]")

pub fn set_out(tab: BrowserTab, span: Str, number: Int, skill: Str = "gentle") {
  tab.click("New crossing")
  tab.type("Water", span)
  tab.type("Rival", skill)
  tab.type(number_field, "{number}")
  tab.click("Set out")
}

data Save is Json { setup: Setup, steps: List<Step> }

// The page's first version wrote this, at the end of a game.
pub const first_save: [u8] = embed "golden/first-save.json"

// That game with three steps to go. The person's Scout is on C2, which alone holds D2 to the
// bridge, and the page's Scout is stranded on D2.
pub fn before_the_rescue() -> Story {
  save = json.try_decode<Save>(first_save.utf8_lossy()) else panic("the save can't be read")
  replay(save.setup, save.steps[..29])
}

// The person's Porter and Hauler are on A2, and the page's are on G1 and G3.
pub fn sharing_a2() -> Story {
  replay(Setup { number: 95 }, [
    Step { walker: :west_porter, to: 3 }, Step { walker: :east_hauler, to: 25 },
    Step { walker: :west_hauler, to: 3 }, Step { walker: :east_porter, to: 23 },
  ])
}

// A game in which both sides step at random, `count` times or until it's over.
pub fn wander(span: Span, number: BridgeNumber, count: Int) -> Story {
  var told = Story(Setup { span, number, skill: :ruthless }), rng = random.new(number)
  while told.outcomes.size < count and rng.choice(told.game().steps()) is some(step) {
    expect told.play(step)
  }

  told
}

// Opens the page partway through a game.
pub fn resume(story: Story, width: Int = 1280) -> BrowserTab {
  open_page(width: width, save: save_of(story))
}

pub fn save_of(story: Story) -> Text {
  json.encode(Save { setup: story.setup, steps: story.steps() })
}

pub fn open_phone(story: Story, width: Int = 375, height: Int = 667) -> BrowserTab {
  open_touch_screen(save_of(story), width, height)
}

pub fn open_touch_screen(save: Str, width: Int, height: Int) -> BrowserTab {
  tab = open_blank_tab()
  tab.add_touch_screen()
  tab.store(:local, "crossing", save)
  tab.resize(width, height)
  tab.set_frame_rate(1)
  tab.visit("/")
  tab
}

// Takes a step by its button, and waits for the page's reply.
pub fn walk(tab: BrowserTab, place: Str) {
  tab.click("To {place}")
  tab.hover(css("h1"))
  wait(2s)
}

// Points at the canvas, in the units of a stage that's `width` wide.
pub fn point(tab: BrowserTab, x: F64, y: F64, width: F64 = 1200.0) {
  scale = tab.bounding_box(css("canvas")).width / width
  tab.point_at(css("canvas"), x * scale, y * scale)
}

pub fn press(tab: BrowserTab, x: F64, y: F64, width: F64 = 1200.0) {
  point(tab, x, y, width: width)
  tab.pointer_down()
  tab.pointer_up()
}

// Taps a point of the stage with a finger.
pub fn tap_at(tab: BrowserTab, stage: Stage, at: Point) {
  scale = tab.bounding_box(css("canvas")).width / stage.width()
  tab.finger_down(css("canvas"), at.x * scale, at.y * scale)
  tab.finger_up()
}

pub fn pick(tab: BrowserTab, title: Str) { tab.click(css(".west .walker b", text: title)) }
pub fn logbook(tab: BrowserTab) -> List<Text> { tab.texts(css(".logbook li")) }
pub fn prompt(tab: BrowserTab) -> Text { tab.texts(css(".prompt")).join("") }
pub fn heading(tab: BrowserTab) -> Text { tab.texts(css(".turn h2")).join("") }
