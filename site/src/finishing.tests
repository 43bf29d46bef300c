import random
import test_tabs { css, wait }
import ./bridge { BridgeNumber }
import ./match_helpers { card, narrows_crossing }
import ./page_helpers { Form, go_to, heading, logbook, open_game, prompt, resume, settle, walk }
import ./rival { Skill }
import ./story { Setup, Story }
import ./walkers { Side }
import ./words

with test_tabs

test "finishing stops when a boat gives the page's Scout a route" {
  set_time_limit(120s)
  tab = open_game(Form { span: :sound, number: 1804 })
  walk(tab, "Hauler", ["A1", "B2", "C1", "D1", "E1", "the east bank"])
  walk(tab, "Scout", ["A3", "B3", "C3"])
  tab.click("Finish for me")
  wait(20s)
  expect logbook(tab).size == 19
  expect logbook(tab)[..2] == [
    "The page's Scout steps to E2.",
    "Your Scout steps to C2. C3 melts away. D4 drifts off. The page's Scout goes home by boat.",
  ]
  expect heading(tab) == "Your move" and tab.texts(css(".turn button")) == ["To C1", "To D2"]
  expect prompt(tab)
    == "The page's Scout steps to E2. Finishing stopped, because the page could move again."

  go_to(tab, "C1")
  expect prompt(tab).ends_with("The page's Scout is stranded.")
  tab.click("Finish for me")
  wait(15s)
  expect tab.texts(css(".ending h2")) == ["You win, 4 to 3"]
}

test "finishing goes on past a boat that leaves the page's Hauler stranded" {
  set_time_limit(120s)
  tab = open_game(Form { span: :narrows, number: 1752 })
  walk(tab, "Hauler", ["A1", "A2", "B2", "C3"])
  earlier = logbook(tab).size
  tab.click("Finish for me")
  wait(30s)
  expect logbook(tab).reversed()[earlier + 4].contains("The page's Hauler goes home by boat.")
  expect tab.texts(css(".ending h2")) == ["You win, 3 to 0"]
}

test "a reload ends finishing, which is then offered again" {
  set_time_limit(120s)
  tab = open_game(narrows_crossing)
  walk(tab, "Hauler", ["A1"])
  walk(tab, "Porter", ["A2", "B2", "C2"])
  tab.click("Finish for me")
  wait(300ms)
  expect heading(tab) == "Your party is on the move"
  tab.reload()
  wait(5s)
  expect logbook(tab).size == 8 and logbook(tab)[0] == "Your Porter steps to D1. C2 melts away."
  expect heading(tab) == "Your move"
  tab.click("Finish for me")
  settle(tab)
  expect logbook(tab).size == 10 and card(tab) == ["You win, 2 to 0"]
}

// A game on the Sound, in which half of the person's steps are careless.
fn until_the_page_is_stuck(number: BridgeNumber) -> Story {
  var told = Story(Setup { span: :sound, number }, opener: :west), rng = random.new(number)
  while told.game().can_move(:east) {
    if told.game().turn() == Side.west and rng.chance(0.5) {
      expect told.play(rng.choice(told.game().steps()) else panic("there's no step"))
    } else {
      play_best(edit told, :gentle)
    }
  }

  told
}

fn play_best(edit told: Story, skill: Skill) {
  expect told.play(rival.choose(told.game(), skill) else panic("there's no step"))
}

// Few finishes have a boat, so these were sifted from the first 4,000. On 10 and 59 the page stays
// stuck. On 696 and 1501 it comes alive, and on 1824 and 2226 it then has the rest of the game.
test "finishing takes the person's steps for just as long as the page can't move" {
  set_time_limit(120s)
  var told = until_the_page_is_stuck(each(10, 59, 696, 1501, 1824, 2226))
  tab = resume(told)
  tab.click("Finish for me")
  tab.hover(css("h1"))
  wait(30s)

  while told.game().can_move(:west) and not told.game().can_move(:east) {
    play_best(edit told, :ruthless)
  }

  while told.game().turn() == Side.east { play_best(edit told, :gentle) }
  entries = told.outcomes.map(outcome => words.describe(:sound, outcome)).reversed()
  expect logbook(tab) == entries
  if told.game().turn() is none {
    expect heading(tab) == "The crossing is over" and prompt(tab) == entries[0]
    return
  }

  expect heading(tab) == "Your move" and not tab.is_visible("Finish for me")
  expect prompt(tab) == "{entries[0]} Finishing stopped, because the page could move again."
  tab.click("Undo")
  expect prompt(tab) == logbook(tab)[0] and tab.is_visible("Finish for me")
}
