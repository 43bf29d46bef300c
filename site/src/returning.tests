// Coming back to the game in a tab. test/back-and-forward.mjs does so from another site too.
import json
import test_tabs { BrowserTab, css, wait }
import ./match_helpers {
  card, expect_record, narrows_crossing, narrows_match, sound_crossing, standing, start_return_leg,
  tie_the_match,
}
import ./page_helpers { Form, logbook, open_game, open_page, pick, picked, set_out, settle, walk }

with test_tabs

fn leave(tab: BrowserTab) { tab.visit("/licenses.txt") }

fn return_by_address(tab: BrowserTab) {
  leave(tab)
  tab.visit("/")
}

fn back_twice(tab: BrowserTab) {
  for _ in 0..2 { tab.back() }
}

// The match has 2 entries when the first visit ends, and 6 when this does.
fn play_over_two_visits() -> BrowserTab {
  tab = open_game(narrows_match)
  walk(tab, "Hauler", ["A1"])
  return_by_address(tab)
  walk(tab, "Porter", ["A2", "B2"])
  tab
}

fn play_on_to_the_tie(tab: BrowserTab) {
  walk(tab, "Porter", ["C2", "D1", "E2", "the east bank"])
  start_return_leg(tab)
  tie_the_match(tab)
}

test "Back keeps the later steps, and a match that had a hint stays practice" {
  set_time_limit(120s)
  tab = play_over_two_visits()
  tab.click("Hint")
  back_twice(tab)
  expect logbook(tab).size == 6 and standing(tab) == "Leg 1 of 2 · You 0, the page 0 · Practice"
  play_on_to_the_tie(tab)
  expect card(tab)[0] == "The match is a tie, 2 all"
  expect card(tab)[2] == "Practice, so it isn't in your record."
  expect_record(tab)
}

test "Back and Forward keep a game that was set out later, and who went first" {
  set_time_limit(120s)
  tab = open_page()
  tab.resize(375, 667)
  return_by_address(tab)
  set_out(tab, Form { ..narrows_match, toggles_box: true })
  settle(tab)
  walk(tab, "Hauler", ["A1"])
  back_twice(tab)
  expect tab.texts(css(".setup")) == ["The Narrows · No. 45 · Wily rival"]
  expect logbook(tab).size == 3 and logbook(tab).last() == "The page's Hauler steps to E3."

  walk(tab, "Porter", ["A2"])
  entries = logbook(tab)
  for _ in 0..2 { tab.forward() }
  expect entries.size == 5 and logbook(tab) == entries
  tab.reload()
  expect logbook(tab) == entries and logbook(open_page()) == entries
}

test "Back keeps the walker who was picked, unless the game has changed since" {
  set_time_limit(120s)
  tab = open_game(narrows_crossing)
  pick(tab, "Scout")
  leave(tab)
  tab.back()
  expect picked(tab) == ["Scout"]
  return_by_address(tab)
  walk(tab, "Porter", ["A2"])
  back_twice(tab)
  expect logbook(tab).size == 2 and picked(tab) == ["Hauler"]
}

test "Back keeps a match's last card, and doesn't count it again" {
  set_time_limit(120s)
  tab = play_over_two_visits()
  play_on_to_the_tie(tab)
  back_twice(tab)
  expect card(tab).first() == "The match is a tie, 2 all"
  expect card(tab).last() == "Added to your record."
  expect_record(tab, wily: "0 won, 1 tied, 0 lost")
}

test "Back doesn't bring in another tab's game, or change what a new tab opens" {
  set_time_limit(120s)
  first = open_game(narrows_match)
  walk(first, "Hauler", ["A1"])
  leave(first)
  second = open_game(sound_crossing)
  first.back()
  expect first.texts(css(".setup")) == ["The Narrows · No. 45 · Wily rival"]
  expect logbook(first).size == 2 and standing(first) == "Leg 1 of 2 · You 0, the page 0"
  for tab in [second, open_page()] {
    expect tab.texts(css(".setup")) == ["The Sound · No. 155 · Gentle rival"]
  }
}

test "Back keeps the steps that couldn't be stored" {
  set_time_limit(120s)
  tab = open_game(narrows_match)
  walk(tab, "Hauler", ["A1"])
  tab.set_storage_full(true)
  walk(tab, "Porter", ["A2"])
  if each(true, false) {
    return_by_address(tab)
    expect logbook(tab).size == 2
    tab.back()
  } else {
    leave(tab)
  }

  tab.back()
  expect logbook(tab).size == 4
}

test "a page that was left during a step doesn't play on from there" {
  set_time_limit(120s)
  tab = open_game(narrows_match)
  tab.click("To A1")
  wait(each(100ms, 700ms))
  return_by_address(tab)
  settle(tab)
  walk(tab, "Porter", ["A2"])
  entries = logbook(tab)
  back_twice(tab)
  wait(3s)
  expect entries.size == 4 and logbook(tab) == entries
}

// A browser may load the page as its address is typed, with session storage that it then discards.
test "a reload keeps the game, though the tab's id was swapped for an earlier one" {
  set_time_limit(120s)
  earlier = open_game(sound_crossing)
  id = earlier.stored(:session, "tab")
  leave(earlier)
  tab = open_game(narrows_match)
  tab.store(:session, "tab", id, is_heard: false)
  walk(tab, "Hauler", ["A1"])
  tab.reload()
  expect id is not none and logbook(tab).size == 2
}

test "what's kept for a closed tab goes after a day, and the games and the record stay" {
  set_time_limit(120s)
  tab = open_game(narrows_match)
  walk(tab, "Hauler", ["A1"])
  tab.store(:local, "record/wily/sound/1", `"won"`)
  before = tab.stored_keys(:local)

  // A page test begins on 2027-03-01, at 09:00.
  for (id, noted) in [("old", "2027-02-28T08:00:00Z"), ("recent", "2027-02-28T10:00:00Z")] {
    tab.store(:local, "tab/{id}/visit", json.fill(`{"noted": ?, "has_left": true}`, noted))
    tab.store(:local, "tab/{id}/game", `{}`)
  }

  tab.reload()
  expect tab.stored_keys(:local) == (before + ["tab/recent/game", "tab/recent/visit"]).sorted()
  expect logbook(tab).size == 2
}
