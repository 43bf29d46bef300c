// The first bridge begins with slabs A1 to A4, which are 3, 4, 5 and 1 thick.
import test_tabs { BrowserTab, css, wait }
import ./match_helpers { card, narrows_crossing }
import ./page_helpers {
  Form, go_to, heading, logbook, open_game, open_page, pick, prompt, resume, set_out, walk,
}
import ./story_helpers { wander }

with test_tabs

test "each walker is offered just the slabs that bear it" {
  tab = open_page()
  expect heading(tab) == "Your move"
  expect tab.texts(css(".choice")) == ["To A1", "To A2", "To A3"]
  pick(tab, "Scout")
  expect tab.texts(css(".choice")) == ["To A1", "To A2", "To A3", "To A4"]
}

test "the steps go from the west bank through the slabs by name, and so does the S key" {
  tab = open_game(Form { span: :strait, number: 95 })
  for title in ["Porter", "Hauler"] { walk(tab, title, ["A2"]) }
  expect tab.texts(css(".choice")) == ["To the west bank", "To B1", "To B2"]
  for button in ["To the west bank", "To B1", "To B2", "To the west bank"] {
    tab.press("s")
    expect tab.is_focused(button)
  }
}

test "slabs are in order of letter and then number" {
  tab = resume(wander(:strait, 9143, 25))
  expect tab.texts(css(".choice")) == ["To B2", "To B3", "To C2", "To C4", "To D2", "To D3"]
}

test "the east bank comes last" {
  set_time_limit(120s)
  tab = open_game(Form { span: :sound, number: 1804 })
  pick(tab, "Scout")
  for place in ["A1", "B2", "C1", "D1", "E1"] { go_to(tab, place) }
  expect tab.texts(css(".choice")) == ["To D1", "To D2", "To the east bank"]
}

test "the page answers a step within two seconds, and both are logged" {
  tab = open_page()
  tab.click("To A3")
  wait(2s)
  expect heading(tab) == "Your move"
  expect logbook(tab) == [
    "The page's Hauler steps to G2. Your Hauler must find another way.",
    "Your Hauler steps to A3. The page's Hauler must find another way.",
  ]
  expect tab.texts(css(".walker small"))
    == ["at home", "at home", "on A3", "at home", "at home", "on G2"]
}

test "pointing at a step says what it would do, and doesn't take it" {
  tab = open_page()
  go_to(tab, "A3")
  tab.hover("To B3")
  expect prompt(tab).starts_with("If you go there: Your Hauler steps to B3. A3 thins to 2.")
  expect logbook(tab).size == 2
}

test "a step can be chosen, taken and undone by the keys" {
  tab = open_page()
  for key in ["2", "s", "s", "enter"] { tab.press(key) }
  wait(2s)
  expect logbook(tab)[1].starts_with("Your Porter steps to A2.")
  tab.press("u")
  expect logbook(tab).is_empty()
}

test "a hint names a step without taking it, and goes once a step is taken" {
  tab = open_page()
  tab.click("Hint")
  expect prompt(tab).starts_with("Hint: Your ") and logbook(tab).is_empty()
  go_to(tab, "A1")
  expect prompt(tab).starts_with("The page's ")
}

test "after a hint, Enter doesn't take the step that was looked at before it" {
  tab = open_page()
  for key in ["s", "h"] { tab.press(key) }
  expect prompt(tab).starts_with("Hint: Your Hauler steps to A3.")
  tab.press("enter")
  expect logbook(tab)[0].starts_with("Your Hauler steps to A3.")
}

// Both Haulers and both Porters cross, and then the person's Scout takes the ice that the page's
// Scout needed.
fn strand_the_scout(tab: BrowserTab) {
  set_out(tab, Form { span: :narrows, number: 158 })
  for place in ["A2", "B2", "C3", "D2", "E3", "the east bank"] { go_to(tab, place) }
  for place in ["A1", "B1", "C1", "D1", "E1", "the east bank"] { go_to(tab, place) }
  for place in ["A1", "B1", "C2"] { go_to(tab, place) }
}

test "a whole game, with a stranding, a rescue and a win" {
  set_time_limit(120s)
  tab = open_page()
  strand_the_scout(tab)
  expect tab.texts(css(".score")) == ["5", "5"]
  expect tab.texts(css(".walker small"))
    == ["on C2", "across", "across", "stranded", "across", "across"]
  expect tab.texts(css(".choice.costly")) == ["To B2"]
  pick(tab, "Hauler")
  expect prompt(tab) == "Your Hauler is already across."

  go_to(tab, "D1")
  expect prompt(tab)
    == "Your Scout steps to D1. C2 melts away. D2 drifts off. The page's Scout goes home by boat."
  go_to(tab, "E2")
  expect not tab.is_visible(css(".ending"))
  go_to(tab, "the east bank")
  expect tab.texts(css(".ending h2")) == ["You win, 6 to 5"]
  expect tab.texts(css(".score")) == ["6", "5"]
  expect tab.attribute(css("canvas"), "aria-label")
    == "The ice bridge. A2 is 1 thick. A3 is 1 thick. B2 is 1 thick. E1 is 1 thick."

  tab.click("Try this bridge again")
  expect tab.texts(css(".score")) == ["0", "0"]
  expect tab.texts(css(".setup")) == ["The Narrows · No. 158 · Gentle rival"]
}

test "the last of a walk can be left to the page, and Undo takes it back over" {
  set_time_limit(120s)
  tab = open_page()
  expect not tab.is_visible("Finish for me")
  strand_the_scout(tab)
  tab.click("Finish for me")
  wait(15s)
  expect tab.texts(css(".ending h2")) == ["You win, 6 to 5"]
  tab.click("Undo")
  wait(3s)
  expect heading(tab) == "Your move" and tab.texts(css(".score")) == ["5", "5"]
}

test "the short game in README.md plays as shown" {
  set_time_limit(120s)
  tab = open_game(narrows_crossing)
  walk(tab, "Hauler", ["A1"])
  walk(tab, "Porter", ["A2", "B2", "C2", "D1", "E2", "the east bank"])
  expect logbook(tab).reversed() == [
    "Your Hauler steps to A1.",
    "The page's Hauler steps to E3. Your Scout and Porter must find other ways.",
    "Your Porter steps to A2.",
    "The page's Porter steps to E2.",
    "Your Porter steps to B2. A2 thins to 3. The page's Hauler is stranded.",
    "The page's Porter steps to D1. E2 thins to 3. Your Hauler is stranded.",
    "Your Porter steps to C2. B2 thins to 2. Your Scout is stranded. The page's Scout and Porter are stranded.",
    "Your Porter steps to D1. C2 melts away.",
    "Your Porter steps to E2. D1 thins to 2.",
    "Your Porter gets across, and delivers 2. E2 thins to 1.",
  ]
  expect card(tab) == ["You win, 2 to 0"]
}

test "random use never breaks the page" {
  set_time_limit(120s)
  open_page().run_random_steps(60)
}

test "sound starts off, and the game plays on with it" {
  tab = open_page()
  expect tab.attribute("Sound", "aria-pressed") == "false"
  tab.click("Sound")
  go_to(tab, "A3")
  expect tab.attribute("Sound", "aria-pressed") == "true" and logbook(tab).size == 2
}
