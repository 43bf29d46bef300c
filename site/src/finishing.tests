// "Finish for me" plays the person's side, but only while the page can't move.
import test_tabs { BrowserTab, becomes_true, css, wait }
import ./tabs { heading, logbook, open_page, pick, prompt, set_out, walk }

with test_tabs

fn walk_along(tab: BrowserTab, title: Str, places: [Str]) {
  for place in places {
    pick(tab, title)
    walk(tab, place)
    expect becomes_true(30s, () => heading(tab) == "Your move")
  }
}

test "finishing stops when a boat gives the page's Scout a route" {
  set_time_limit(120s)
  tab = open_page()
  set_out(tab, "sound", 1804)
  walk_along(tab, "Hauler", ["A1", "B2", "C1", "D1", "E1", "the east bank"])
  walk_along(tab, "Scout", ["A3", "B3", "C3"])
  tab.click("Finish for me")
  wait(20s)
  expect logbook(tab).size == 19
  expect logbook(tab)[..2] == [
    "The page's Scout steps to E2.",
    "Your Scout steps to C2. C3 melts away. D4 drifts off. The page's Scout goes home by boat.",
  ]
  expect heading(tab) == "Your move" and tab.texts(css(".turn button")) == ["To C1", "To D2"]
  expect prompt(tab)
    == "The page's Scout steps to E2. Finishing stopped, because the page could move again."

  walk(tab, "C1")
  expect prompt(tab).ends_with("The page's Scout is stranded.")
  tab.click("Finish for me")
  wait(15s)
  expect tab.texts(css(".ending h2")) == ["You win, 4 to 3"]
}

test "finishing goes on past a boat that leaves the page's Hauler stranded" {
  set_time_limit(120s)
  tab = open_page()
  set_out(tab, "narrows", 1752)
  walk_along(tab, "Hauler", ["A1", "A2", "B2", "C3"])
  earlier = logbook(tab).size
  tab.click("Finish for me")
  wait(30s)
  expect logbook(tab).reversed()[earlier + 4].contains("The page's Hauler goes home by boat.")
  expect tab.texts(css(".ending h2")) == ["You win, 3 to 0"]
}
