// Matches, as they're played on the page.
import test_tabs { css, open_blank_tab, wait }
import ./match_helpers {
  card, expect_record, narrows_crossing, narrows_match, play_the_tie, standing, start_return_leg,
  tie_the_match, win_the_first_leg,
}
import ./page_helpers { heading, logbook, open_game, open_page, prompt, set_out, settle, walk }
import ./story_helpers { first_save }

with test_tabs

fn tie(receipt: Str) -> List<Text> {
  ["The match is a tie, 2 all", "For you, the legs went 2 to 0 and 0 to 2.", receipt]
}

test "a match waits between its legs, begins again on the same ice, and ends for good" {
  set_time_limit(120s)
  tab = open_game(narrows_match)
  fresh_ice = tab.attribute(css("canvas"), "aria-label")
  expect standing(tab) == "Leg 1 of 2 · You 0, the page 0"
  win_the_first_leg(tab)
  for _ in 0..2 {
    expect card(tab) == ["First leg: you 2, the page 0"]
    expect tab.texts(css(".ending button")) == ["Play the return leg"]
    expect standing(tab) == "Leg 1 of 2 · You 2, the page 0"
    wait(1m)
    tab.reload()
  }

  tab.click("Play the return leg")
  expect logbook(tab).is_empty() and heading(tab) == "The page's move"
  expect tab.attribute(css("canvas"), "aria-label") == fresh_ice
  expect tab.texts(css(".walker small")) == List.filled(6, "at home")
  settle(tab)
  expect logbook(tab) == ["The page's Hauler steps to E3."] and tab.is_disabled("Undo")
  expect standing(tab) == "Leg 2 of 2 · You 2, the page 0"
  expect_record(tab)

  tie_the_match(tab)
  tab.press("u")
  for _ in 0..2 {
    for shown in [tab, open_page()] {
      expect card(shown) == tie("Added to your record.")
      expect logbook(shown).size == 10 and shown.is_disabled("Undo")
      expect_record(shown, wily: "0 won, 1 tied, 0 lost")
      expect standing(shown) == "Leg 2 of 2 · You 2, the page 2"
    }

    tab.reload()
  }

  tab.click("Another bridge")
  expect standing(tab) == "Leg 1 of 2 · You 0, the page 0"
    and not tab.has_text(css(".setup"), "No. 45 ")
}

test "the page opens the return leg just once, whenever the reload comes" {
  set_time_limit(120s)
  tab = open_game(narrows_match)
  win_the_first_leg(tab)
  tab.click("Play the return leg")
  wait(each(0s, 300ms))
  tab.reload()
  settle(tab)
  expect logbook(tab) == ["The page's Hauler steps to E3."]
}

test "Undo in the return leg stops at the page's opening step, and makes the match practice" {
  set_time_limit(120s)
  tab = open_game(narrows_match)
  win_the_first_leg(tab)
  start_return_leg(tab)
  walk(tab, "Hauler", ["A1"])
  tab.click("Undo")
  tab.press("u")
  for _ in 0..2 {
    expect logbook(tab) == ["The page's Hauler steps to E3."] and tab.is_disabled("Undo")
    expect standing(tab) == "Leg 2 of 2 · You 2, the page 0 · Practice"
    tab.reload()
  }

  tie_the_match(tab)
  expect card(tab) == tie("Practice, so it isn't in your record.")
  expect_record(tab)
  tab.click("Try this bridge again")
  expect standing(tab) == "Leg 1 of 2 · You 0, the page 0"
  play_the_tie(tab)
  expect card(tab) == tie("Added to your record.")
  expect_record(tab, wily: "0 won, 1 tied, 0 lost")
}

test "a hint, or Undo at the first leg's card, makes both legs practice" {
  set_time_limit(120s)
  tab = open_game(narrows_match)
  if each(true, false) {
    tab.click("Hint")
    tab.reload()
    for shown in [tab, open_page()] {
      expect standing(shown) == "Leg 1 of 2 · You 0, the page 0 · Practice"
    }

    win_the_first_leg(tab)
  } else {
    win_the_first_leg(tab)
    tab.click("Undo")
    expect tab.texts(css(".west .walker small"))[1] == "on E2" and card(tab).is_empty()
    walk(tab, "Porter", ["the east bank"])
  }

  expect standing(tab) == "Leg 1 of 2 · You 2, the page 0 · Practice"
  start_return_leg(tab)
  expect standing(tab) == "Leg 2 of 2 · You 2, the page 0 · Practice"
  tie_the_match(tab)
  expect card(tab) == tie("Practice, so it isn't in your record.")
  expect_record(tab)
}

test "the keys play a return leg, where previews and keys that do nothing aren't help" {
  set_time_limit(120s)
  tab = open_game(narrows_match)
  tab.press("u")
  win_the_first_leg(tab)
  tab.press("h")
  tab.press_in("Play the return leg", "enter")
  for key in ["h", "u"] { tab.press(key) }
  settle(tab)
  for key in ["u", "3", "s"] { tab.press(key) }
  expect prompt(tab).starts_with("If you go there: Your Hauler steps to A1.")
  for key in ["enter", "h"] { tab.press(key) }
  settle(tab)
  expect logbook(tab).size == 3 and standing(tab) == "Leg 2 of 2 · You 2, the page 0"
  tab.press("h")
  expect standing(tab) == "Leg 2 of 2 · You 2, the page 0 · Practice"
}

test "New crossing opens on the kind that's being played" {
  tab = open_page()
  for (playing, next) in [("one_crossing", "two_legs"), ("two_legs", "one_crossing")] {
    expect tab.is_visible(css(".standing")) == (playing == "two_legs")
    tab.click("New crossing")
    expect tab.value("Play") == playing
    tab.type("Play", next)
    tab.click("Set out")
  }

  expect not tab.is_visible(css(".standing"))
}

test "one crossing has no match line and can still be undone, and so it is with an old save" {
  set_time_limit(120s)
  is_old = each(true, false)
  tab = open_page(save: if is_old { first_save.utf8() } else { none })
  if not is_old {
    set_out(tab, narrows_crossing)
    win_the_first_leg(tab)
  }

  expect card(tab) == [if is_old { "You win, 6 to 5" } else { "You win, 2 to 0" }]
  expect not tab.is_visible(css(".standing"))
  expect_record(tab)
  tab.click("Undo")
  expect heading(tab) == "Your move" and not tab.is_visible(css(".standing"))
}

// The page wrote this, two steps into the return leg of a match that it opened.
const saved_match: [u8] = embed "golden/practice-match.json"

test "a saved match and a saved result open as they were, and the match plays on" {
  set_time_limit(120s)
  open_blank_tab().store(:local, "record/gentle/sound/155", `"won"`)
  tab = open_page(save: saved_match.utf8())
  expect logbook(tab).size == 2 and standing(tab) == "Leg 2 of 2 · You 0, the page 2 · Practice"
  expect tab.stored(:session, "own-crossing") == tab.stored(:local, "crossing")
  walk(tab, "Porter", ["A2", "B2", "C2", "D1", "E2", "the east bank"])
  expect card(tab) == [
    "The match is a tie, 2 all",
    "For you, the legs went 0 to 2 and 2 to 0.",
    "Practice, so it isn't in your record.",
  ]
  expect_record(tab, gentle: "1 won, 0 tied, 0 lost")
}

test "How to cross explains matches and practice" {
  tab = open_page()
  for words in ["A match has two legs", "makes a match practice"] {
    expect tab.has_text(css(".guide"), words)
  }
}
