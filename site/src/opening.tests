// Letting the page go first, as it's done on the page.
import test_tabs { BrowserTab, css, wait }
import ./match_helpers {
  card, expect_record, narrows_crossing, narrows_match, play_the_tie, standing, start_return_leg,
  tie_the_match, win_the_first_leg,
}
import ./page_helpers {
  Form, fill_in, heading, logbook, open_game, open_page, page_first_box, set_out, settle, walk,
}
import ./rival { Skill }
import ./story_helpers { first_save }

with test_tabs

const opening = "The page's Hauler steps to E3."

// On a fresh page, toggling the box ticks it.
const page_first = Form { ..narrows_crossing, toggles_box: true }

fn lose_the_crossing(tab: BrowserTab) {
  settle(tab)
  walk(tab, "Hauler", ["A1"])
  walk(tab, "Porter", ["A2", "B2"])
}

fn opens_ticked(tab: BrowserTab) -> Bool {
  tab.click("New crossing")
  is_ticked = tab.is_checked(page_first_box)
  tab.click("Cancel")
  is_ticked
}

fn expect_just_the_opening(tab: BrowserTab) {
  settle(tab)
  wait(3s)
  expect logbook(tab) == [opening] and heading(tab) == "Your move" and tab.is_disabled("Undo")
  expect tab.texts(css(".walker small"))
    == ["at home", "at home", "at home", "at home", "at home", "on E3"]
}

fn expect_to_go_first(tab: BrowserTab) {
  wait(3s)
  expect logbook(tab).is_empty() and heading(tab) == "Your move"
}

test "the page opens a crossing and wins it, and Undo goes back as far as its opening step" {
  set_time_limit(120s)
  tab = open_game(page_first)
  expect heading(tab) == "The page's move" and tab.is_disabled("Undo")
  expect_just_the_opening(tab)
  lose_the_crossing(tab)
  expect logbook(tab).size == 10 and card(tab) == ["The page wins, 2 to 0"]
  expect_record(tab)

  tab.click("Undo")
  expect tab.texts(css(".west .walker small"))[1] == "on A2" and logbook(tab).size == 5
  tab.click("Undo")
  expect logbook(tab).size == 3
  tab.click("Undo")
  expect_just_the_opening(tab)
  tab.press("u")
  expect_just_the_opening(tab)
}

// The three rivals each begin this bridge in their own way.
test "the page opens at its rival's skill" {
  set_time_limit(120s)
  (skill, slab) = each((Skill.gentle, "E3"), (Skill.wily, "E2"), (Skill.ruthless, "E1"))
  tab = open_game(Form { ..page_first, number: 2, skill })
  settle(tab)
  expect logbook(tab).size == 1
    and logbook(tab)[0].starts_with("The page's Hauler steps to {slab}.")
}

test "the page opens just once, whenever a reload or the U key comes" {
  set_time_limit(120s)
  tab = open_game(page_first)
  (delay, entries, turn) =
    each((0s, 0, "The page's move"), (300ms, 1, "The page's move"), (3s, 1, "Your move"))
  wait(delay)
  expect logbook(tab).size == entries and heading(tab) == turn
  if each(true, false) { tab.reload() } else { tab.press("u") }
  expect_just_the_opening(tab)
}

test "a reload and a new tab keep the steps and the choice" {
  set_time_limit(120s)
  tab = open_game(page_first)
  settle(tab)
  walk(tab, "Hauler", ["A1"])
  entries = logbook(tab)
  expect entries.size == 3 and entries[0].starts_with("The page's Porter steps to E2.")
  tab.reload()
  for shown in [tab, open_page()] { expect logbook(shown) == entries and opens_ticked(shown) }
}

test "two tabs that are both owed the opening step each take it once, and keep their own choice" {
  set_time_limit(120s)
  (first, second) = (open_game(page_first), open_page())
  for tab in [first, second] { expect_just_the_opening(tab) }
  set_out(second, Form { ..narrows_crossing, toggles_box: true })
  for tab in [first, second] { tab.reload() }
  expect_just_the_opening(first)
  expect_to_go_first(second)
  expect opens_ticked(first) and not opens_ticked(second) and not opens_ticked(open_page())
}

test "both of the card's buttons keep the choice" {
  set_time_limit(120s)
  tab = open_game(page_first)
  lose_the_crossing(tab)
  tab.click("Try this bridge again")
  expect_just_the_opening(tab)
  lose_the_crossing(tab)
  tab.click("Another bridge")
  settle(tab)
  expect not tab.has_text(css(".setup"), "No. 45 ") and opens_ticked(tab)
  expect logbook(tab).size == 1 and logbook(tab)[0].starts_with("The page's ")
}

test "Cancel keeps the choice, and setting out unticked gives the first step back" {
  set_time_limit(120s)
  tab = open_game(page_first)
  lose_the_crossing(tab)
  tab.click("New crossing")
  tab.click(page_first_box)
  expect not tab.is_checked(page_first_box)
  tab.click("Cancel")
  expect opens_ticked(tab) and card(tab) == ["The page wins, 2 to 0"]

  set_out(tab, Form { ..narrows_crossing, toggles_box: true })
  expect_to_go_first(tab)
  win_the_first_leg(tab)
  expect card(tab) == ["You win, 2 to 0"]
  tab.click("Try this bridge again")
  expect_to_go_first(tab)
}

test "setting out again while the page is opening starts over, with one opening step" {
  set_time_limit(120s)
  tab = open_game(page_first)
  wait(each(0s, 300ms))
  set_out(tab, narrows_crossing)
  expect_just_the_opening(tab)
}

test "the box is ticked by the keys" {
  tab = open_page()
  fill_in(tab, narrows_crossing)
  tab.press_in("Play", "tab")
  expect tab.is_focused(page_first_box)
  tab.press("space")
  tab.press_in("Set out", "enter")
  expect_just_the_opening(tab)
}

test "the box is unticked on a fresh page, and for an old save" {
  fresh = open_page()
  expect_to_go_first(fresh)
  expect not opens_ticked(fresh)
  resumed = open_page(save: first_save.utf8())
  expect logbook(resumed).size == 32 and not opens_ticked(resumed)
}

test "the page opens just the first leg of a match, which counts like any other" {
  set_time_limit(180s)
  tab = open_game(Form { ..page_first, kind: :two_legs })
  expect_just_the_opening(tab)
  tab.press("u")
  tab.reload()
  lose_the_crossing(tab)
  expect card(tab) == ["First leg: you 0, the page 2"]
  tab.click("Play the return leg")
  for _ in 0..2 {
    expect_to_go_first(tab)
    expect standing(tab) == "Leg 2 of 2 · You 0, the page 2"
    expect tab.is_disabled("Undo") and opens_ticked(tab)
    tab.reload()
  }

  win_the_first_leg(tab)
  tab.reload()
  expect card(tab) == [
    "The match is a tie, 2 all",
    "For you, the legs went 0 to 2 and 2 to 0.",
    "Added to your record.",
  ]
  tab.click("Try this bridge again")
  expect_just_the_opening(tab)

  // The same bridge and rival don't count again the other way round.
  set_out(tab, Form { ..narrows_match, toggles_box: true })
  play_the_tie(tab)
  expect card(tab)[2] == "Your record already has this bridge and rival."
  expect_record(tab, wily: "0 won, 1 tied, 0 lost")
}

test "the page's opening of a return leg doesn't tick the box" {
  set_time_limit(120s)
  tab = open_game(narrows_match)
  win_the_first_leg(tab)
  start_return_leg(tab)
  expect logbook(tab) == [opening] and not opens_ticked(tab)
  tie_the_match(tab)
  tab.click("Try this bridge again")
  expect_to_go_first(tab)
}

test "How to cross mentions the box" {
  expect open_page().has_text(css(".guide"), "unless you tick “{page_first_box}”")
}
