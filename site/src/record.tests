import test_tabs { BrowserTab, becomes_true, css, wait }
import ./bridge { Span }
import ./match_helpers {
  card, expect_record, lead_on_the_sound, lose_the_match, narrows_match, play_the_tie, sound_match,
  start_return_leg, tie_the_match, win_on_the_sound, win_the_first_leg,
}
import ./page_helpers { logbook, open_game, open_page, pick, set_out, settle, walk }

const one_tie = "0 won, 1 tied, 0 lost"
const one_loss = "0 won, 0 tied, 1 lost"

test "every water, number and rival has a key of its own" {
  var keys = Set<Text>()
  for span in Span.all {
    for skill in Skill.all {
      for number in 1..=9999 { keys.add(key_of(Setup { span, number, skill })) }
    }
  }

  expect keys.size == 89_991
}

test "a match counts as its last step is taken, and the first result stands" with test_tabs {
  set_time_limit(180s)
  tab = open_game(narrows_match)
  walk(tab, "Hauler", ["A1"])
  walk(tab, "Porter", ["A2", "B2", "C2"])
  tab.click("Finish for me")
  expect becomes_true(30s, () => card(tab) == ["First leg: you 2, the page 0"])
  start_return_leg(tab)
  tab.press("u")
  walk(tab, "Hauler", ["A1", "B1"])
  pick(tab, "Porter")
  tab.click("To A2")
  expect becomes_true(30s, () => logbook(tab)[0].contains("gets across"))
  expect card(tab).is_empty() and tab.is_disabled("Undo")
  tab.press("u")
  expect_record(tab, wily: one_loss)
  tab.reload()
  expect card(tab) == [
    "The page wins the match, 3 to 2",
    "For you, the legs went 2 to 0 and 0 to 3.",
    "Added to your record.",
  ]
  expect_record(tab, wily: one_loss)

  tab.click("Try this bridge again")
  play_the_tie(tab)
  for _ in 0..2 {
    expect card(tab)[2] == "Your record already has this bridge and rival."
    expect_record(tab, wily: one_loss)
    tab.reload()
  }
}

fn open_the_return_leg() -> BrowserTab {
  tab = open_game(narrows_match)
  win_the_first_leg(tab)
  start_return_leg(tab)
  tab
}

test "two tabs share one record" with test_tabs {
  set_time_limit(180s)
  (first, second) = (open_the_return_leg(), open_page())
  tie_the_match(first)
  lose_the_match(second)
  expect card(first)[2] == "Added to your record."
  expect card(second)[2] == "Your record already has this bridge and rival."
  for tab in [first, second] { expect_record(tab, wily: one_tie) }

  set_out(second, sound_match)
  lead_on_the_sound((title, places) => walk(second, title, places))
  start_return_leg(second)
  win_on_the_sound((title, places) => walk(second, title, places))
  for tab in [first, second] {
    expect_record(tab, gentle: "1 won, 0 tied, 0 lost", wily: one_tie)
  }

  for tab in [first, second] { tab.close() }
  expect_record(open_page(save: "["), gentle: "1 won, 0 tied, 0 lost", wily: one_tie)
}

test "of two tabs that end a match at the same time, just one counts it" with test_tabs {
  set_time_limit(180s)
  both = [open_the_return_leg(), open_page()]
  for tab in both {
    walk(tab, "Hauler", ["A1"])
    walk(tab, "Porter", ["A2"])
  }

  for tab in both { tab.click("To B2") }
  for tab in both { settle(tab) }
  expect both.map(tab => card(tab)[2]).sorted()
    == ["Added to your record.", "Your record already has this bridge and rival."]
  for tab in both { expect_record(tab, wily: one_tie) }
}

test "results that a tab never heard of are kept, even when storage is full" with test_tabs {
  set_time_limit(180s)
  tab = open_the_return_leg()
  for key in ["record/wily/narrows/45", "record/gentle/narrows/45"] {
    tab.store(:local, key, `"lost"`, is_heard: false)
  }

  tab.set_storage_full(true)
  tie_the_match(tab)
  expect card(tab)[2] == "Your record already has this bridge and rival."
  expect_record(tab, gentle: one_loss, wily: one_loss)
}

test "a match is played out when nothing can be stored, and isn't counted" with test_tabs {
  set_time_limit(180s)
  tab = open_page()
  tab.set_storage_full(true)
  set_out(tab, narrows_match)
  play_the_tie(tab)
  expect card(tab)[0] == "The match is a tie, 2 all"
  expect card(tab)[2] == "Your record couldn't be saved."
  expect_record(tab)

  tab.set_storage_full(false)
  tab.click("Try this bridge again")
  play_the_tie(tab)
  expect card(tab)[2] == "Added to your record."
  expect_record(tab, wily: one_tie)
}

test "a record that can't be read starts empty, and play goes on" with test_tabs {
  set_time_limit(180s)
  tab = open_the_return_leg()
  tab.store(:local, "record/wily/narrows/45", "[")
  tab.store(:local, "record/gentle/sound/1", `"drawn"`)
  tab.reload()
  expect_record(tab)
  tie_the_match(tab)
  expect card(tab)[2] == "Added to your record."
  expect_record(tab, wily: one_tie)
}
