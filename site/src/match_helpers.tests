// Helpers that play two matches whose steps are known, and read back how a match stands.
import test_tabs { BrowserTab, css }
import ./page_helpers { Form, settle, walk }

// Games on this bridge are short, so most tests play it.
pub const narrows_crossing = Form { span: :narrows, number: 45, skill: :wily }
pub const narrows_match = Form { ..narrows_crossing, kind: :two_legs }

pub fn win_the_first_leg(tab: BrowserTab) {
  walk(tab, "Hauler", ["A1"])
  walk(tab, "Porter", ["A2", "B2", "C2", "D1", "E2", "the east bank"])
}

pub fn start_return_leg(tab: BrowserTab) {
  tab.click("Play the return leg")
  settle(tab)
}

pub fn tie_the_match(tab: BrowserTab) {
  walk(tab, "Hauler", ["A1"])
  walk(tab, "Porter", ["A2", "B2"])
}

pub fn lose_the_match(tab: BrowserTab) {
  walk(tab, "Hauler", ["A1", "B1"])
  walk(tab, "Porter", ["A2"])
}

pub fn play_the_tie(tab: BrowserTab) {
  win_the_first_leg(tab)
  start_return_leg(tab)
  tie_the_match(tab)
}

pub const sound_crossing = Form { span: :sound, number: 155 }
pub const sound_match = Form { ..sound_crossing, kind: :two_legs }

// `go` walks one walker, as `walk` does.
pub fn lead_on_the_sound(go: fn(Str, [Str])) {
  go("Hauler", ["A2", "B3", "C2"])
  go("Porter", ["A3"])
  go("Hauler", ["D2", "E1", "the east bank"])
}

pub fn win_on_the_sound(go: fn(Str, [Str])) {
  go("Porter", ["A3"])
  go("Hauler", ["A2", "B3", "C2"])
  go("Porter", ["A2", "B2"])
}

pub fn standing(tab: BrowserTab) -> Text { tab.texts(css(".standing")).join("") }
pub fn card(tab: BrowserTab) -> List<Text> { tab.texts(css(".ending :is(h2, p)")) }

pub const noughts = "0 won, 0 tied, 0 lost"

pub fn expect_record(tab: BrowserTab, gentle: Str = noughts, wily: Str = noughts) {
  expect tab.texts(css(".record li")) == ["Gentle: {gentle}", "Wily: {wily}", "Ruthless: {noughts}"]
}
