// Helpers for the page tests of matches.
import test_tabs { BrowserTab, becomes_true, css }
import ./page_helpers { heading, number_field, open_page, pick }

pub fn set_out_for(tab: BrowserTab, kind: Str, span: Str, number: Int, skill: Str) {
  tab.click("New crossing")
  tab.type("Water", span)
  tab.type("Rival", skill)
  tab.type("Play", kind)
  tab.type(number_field, "{number}")
  tab.click("Set out")
}

// "The opener" is a match on The Narrows, No. 45, against Wily.
pub fn open_the_opener() -> BrowserTab {
  tab = open_page()
  set_out_for(tab, "two_legs", "narrows", 45, "wily")
  tab
}

// Waits until there's something for the person to do.
pub fn settle(tab: BrowserTab) {
  expect becomes_true(60s, () => heading(tab) == "Your move" or tab.is_visible(css(".ending")))
}

pub fn march(tab: BrowserTab, title: Str, places: [Str]) {
  for place in places {
    pick(tab, title)
    tab.click("To {place}")
    tab.hover(css("h1"))
    settle(tab)
  }
}

pub fn win_the_first_leg(tab: BrowserTab) {
  march(tab, "Hauler", ["A1"])
  march(tab, "Porter", ["A2", "B2", "C2", "D1", "E2", "the east bank"])
}

pub fn turn_round(tab: BrowserTab) {
  tab.click("Play the return leg")
  settle(tab)
}

pub fn tie_the_match(tab: BrowserTab) {
  march(tab, "Hauler", ["A1"])
  march(tab, "Porter", ["A2", "B2"])
}

pub fn lose_the_match(tab: BrowserTab) {
  march(tab, "Hauler", ["A1", "B1"])
  march(tab, "Porter", ["A2"])
}

pub fn play_the_tie(tab: BrowserTab) {
  win_the_first_leg(tab)
  turn_round(tab)
  tie_the_match(tab)
}

// This is on The Sound, No. 155, against Gentle. `go` walks one walker, as `march` does.
pub fn lead_on_the_sound(go: fn(Str, [Str])) {
  go("Hauler", ["A2", "B3", "C2"])
  go("Porter", ["A3"])
  go("Hauler", ["D2", "E1", "the east bank"])
}

pub fn win_on_the_sound(go: fn(Str, [Str])) {
  go("Porter", ["A3"])
  go("Hauler", ["A2", "B3", "C2"])
  go("Porter", ["A2", "B2"])
}

pub fn standing(tab: BrowserTab) -> Text { tab.texts(css(".standing")).join("") }
pub fn card(tab: BrowserTab) -> List<Text> { tab.texts(css(".ending :is(h2, p)")) }

pub const noughts = "0 won, 0 tied, 0 lost"

pub fn expect_record(tab: BrowserTab, gentle: Str = noughts, wily: Str = noughts) {
  expect tab.texts(css(".record li")) == ["Gentle: {gentle}", "Wily: {wily}", "Ruthless: {noughts}"]
}
