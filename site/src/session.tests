import random { Rng }
import test_tabs { BrowserTab, becomes_true, css, wait }
import ./bridge { Span }
import ./match_helpers { narrows_crossing }
import ./page_helpers {
  Form, go_to, heading, logbook, number_field, open_game, open_page, pick, picked, prompt, set_out,
  walk,
}
import ./story { Story }
import ./story_helpers { first_save }

with test_tabs

test "Undo takes back a step and its reply, whenever it's pressed" {
  tab = open_page()
  expect tab.is_disabled("Undo")
  tab.click("To A3")
  wait(each(100ms, 680ms, 1s, 3s))
  tab.click("Undo")
  expect heading(tab) == "Your move"
  wait(3s)
  expect logbook(tab).is_empty() and heading(tab) == "Your move"
  go_to(tab, "A1")
  expect logbook(tab).size == 2
}

test "Undo picks the walker whose step it took back" {
  tab = open_game(narrows_crossing)
  walk(tab, "Hauler", ["A1"])
  walk(tab, "Porter", ["A2"])
  pick(tab, "Scout")
  tab.click("Undo")
  expect logbook(tab).size == 2 and picked(tab) == ["Porter"]
  tab.click("Undo")
  expect logbook(tab).is_empty() and picked(tab) == ["Hauler"]
}

test "the heaviest walker who can go on takes over from a stranded one, who can't be picked" {
  tab = open_game(narrows_crossing)
  walk(tab, "Hauler", ["A1", "the west bank"])
  expect logbook(tab).size == 4 and picked(tab) == ["Porter"]
  tab.press("3")
  expect picked(tab) == ["Porter"]
  expect prompt(tab) == "Your Hauler is stranded: no route to the far bank can bear 3."
}

test "a new crossing replaces one whose step is still playing out" {
  tab = open_page()
  tab.click("To A3")
  set_out(tab, Form { span: :sound, number: 12, skill: :ruthless })
  wait(3s)
  expect tab.texts(css(".setup")) == ["The Sound · No. 12 · Ruthless rival"]
  expect logbook(tab).is_empty() and heading(tab) == "Your move"
}

test "a bad number is explained and can't be used, and Cancel keeps the game" {
  tab = open_page()
  go_to(tab, "A3")
  tab.click("New crossing")
  advice = "Enter a whole number from 1 to 9999."
  expect not tab.is_visible(advice)
  for good in ["1", "9999"] {
    for bad in ["0", "10000", "ice", "", "-1", "1.5"] {
      tab.type(number_field, good)
      expect tab.is_enabled("Set out") and not tab.is_visible(advice)
      tab.type(number_field, bad)
      expect tab.is_disabled("Set out") and tab.is_visible(advice)
    }
  }

  tab.click("Cancel")
  expect logbook(tab).size == 2
}

test "after a reload, the page takes the turn that it was owed" {
  tab = open_game(Form { span: :narrows, number: 158 })
  tab.click("To A2")
  tab.reload()
  wait(2s)
  expect tab.texts(css(".walker small"))
    == ["at home", "at home", "on A2", "at home", "at home", "on E2"]
}

test "a damaged save, or one that cheats, gives a fresh game" {
  tab = open_page(
    save: each(
      "[",
      `{"steps":[{"walker":"west_hauler","to":1}]}`,
      `{"steps":[{"walker":"west_hauler","to":99}]}`,
    )
  )
  expect logbook(tab).is_empty() and heading(tab) == "Your move"
}

test "two tabs don't disturb each other's games" {
  (first, second) = (open_page(), open_page())
  first.click("To A1")
  second.click("To A3")
  wait(2s)
  expect logbook(first)[1].starts_with("Your Hauler steps to A1.")
  expect logbook(second)[1].starts_with("Your Hauler steps to A3.")
}

test "the game goes on when nothing can be saved" {
  tab = open_page()
  tab.set_storage_full(true)
  go_to(tab, "A3")
  expect logbook(tab).size == 2
}

test "an old save still opens as the game that it was" {
  tab = open_page(save: first_save.utf8())
  expect logbook(tab).size == 32 and tab.texts(css(".ending h2")) == ["You win, 6 to 5"]
  expect tab.attribute(css("canvas"), "aria-label")
    == "The ice bridge. A2 is 1 thick. A3 is 1 thick. B2 is 1 thick. E1 is 1 thick."
}

type Act = step | undo | reload | new_crossing

// Does the same thing on the page and in a story that the test keeps.
fn act_out(act: Act, tab: BrowserTab, edit told: Story, edit rng: Rng) {
  match act {
    :step => {
      step = rng.choice(told.game().steps()) else return
      pick(tab, step.walker.title)
      tab.click("To {words.place_name(told.setup.span, step.to)}")
      expect told.play(step)
    }
    :undo => {
      expect tab.is_disabled("Undo") == (told.undo() is none)
      tab.press("u")
    }
    :reload => tab.reload()
    :new_crossing => {
      (span, number) = (Span.all[rng.below(3)], rng.between(1, 9999))
      told = Story(Setup { span, number, skill: :wily }, opener: :west)
      set_out(tab, Form { span, number, skill: :wily })
    }
  }
}

fn await_reply(tab: BrowserTab, edit told: Story) {
  while told.game().turn() == Side.east {
    expect told.play(rival.choose(told.game(), told.setup.skill) else panic("it has no step"))
  }

  expect becomes_true(20s, () => heading(tab) == "Your move")
}

fn expect_shown(tab: BrowserTab, told: Story) {
  Setup { span, number, skill } = told.setup
  expect tab.texts(css(".setup")) == ["{span.title} · No. {number} · {skill.title} rival"]
  expect logbook(tab) == told.outcomes.map(outcome => words.describe(span, outcome)).reversed()
  expect tab.attribute(css("canvas"), "aria-label")
    == "The ice bridge. {words.survey(span, told.game())}"
}

test "the page keeps to its story through any two acts in a row, and a reload" {
  set_time_limit(120s)
  first = each(Act.all)
  tab = open_page()
  var told = Story(Setup {}, opener: :west), rng = random.new(Int(first))
  for second in Act.all {
    act_out(:step, tab, edit told, edit rng)
    await_reply(tab, edit told)
    act_out(first, tab, edit told, edit rng)

    // Any other act comes while a first step is still playing out.
    if second == :step { await_reply(tab, edit told) }
    act_out(second, tab, edit told, edit rng)
    expect_shown(tab, told)
    await_reply(tab, edit told)
    expect_shown(tab, told)
    tab.reload()
    expect_shown(tab, told)
  }
}

test "a reload keeps a tab's game, though another tab has begun a new one" {
  (first, second) = (open_page(), open_page())
  go_to(first, "A1")
  set_out(second, Form { span: :sound, number: 5 })
  first.reload()
  expect first.texts(css(".setup")) == ["The Strait · No. 373 · Gentle rival"]
  expect logbook(first).size == 2
}

test "whatever two tabs do, each reloads its own game, and a new tab opens the last to change" {
  set_time_limit(120s)
  act = each(Act.all)
  var rng = random.new(Int(act)), told = Story(Setup {}, opener: :west)
  first = open_page()
  act_out(:step, first, edit told, edit rng)
  await_reply(first, edit told)

  // The second tab has a game to lose before anything has been done in it.
  both = [first, open_page()]
  var stories = [told, told]
  for (i, next) in [(0, act), (1, Act.all[rng.below(4)]), (1, act), (0, Act.all[rng.below(4)])] {
    before = stories[i]
    act_out(next, both[i], edit stories[i], edit rng)
    await_reply(both[i], edit stories[i])
    if stories[i] != before { told = stories[i] }
    both[1 - i].reload()
    for j, tab in both { expect_shown(tab, stories[j]) }
  }

  expect_shown(open_page(), told)
}
