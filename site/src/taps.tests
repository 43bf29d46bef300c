// A finger can't point without pressing, so its first tap previews a step and its second takes it.
import test_tabs { BrowserTab, css, wait }
import ./spots { spot }
import ./stage { Stage }
import ./story { Setup, Story }
import ./tabs { logbook, open_phone, press, prompt, tap_at }

with test_tabs

fn tap_slab(tab: BrowserTab, name: Str) {
  stage = Stage(:strait, true)
  slab = stage.slabs.first_where(other => other.name() == name) else panic("there's no such slab")
  tap_at(tab, stage, stage.center(slab.place))
}

test "a tap previews a step, and a tap on the same step's button takes it" {
  tab = open_phone(Story(Setup {}))
  tap_slab(tab, "A3")
  expect logbook(tab).is_empty()
  expect prompt(tab)
    == "If you go there: Your Hauler steps to A3. The page's Hauler must find another way. Tap again to go."
  tap_slab(tab, "A1")
  expect logbook(tab).is_empty()
  expect prompt(tab) == "If you go there: Your Hauler steps to A1. Tap again to go."
  wait(each(0s, 20s))
  tab.tap("To A1")
  expect logbook(tab) == ["Your Hauler steps to A1."]
}

test "a refused tap drops the preview, and so does picking a walker" {
  (told, stage) = (Story(Setup {}), Stage(:strait, true))
  tab = open_phone(told)
  tap_slab(tab, "A3")
  tap_slab(tab, "A4")
  expect prompt(tab) == "A4 has 1 to spare, and your Hauler weighs 3."
  tap_slab(tab, "A3")
  tap_at(tab, stage, spot(stage, told.game(), :west_porter).plus(0.0, -24.0))
  tap_slab(tab, "A3")
  expect logbook(tab).is_empty()
  expect prompt(tab).starts_with("If you go there: Your Porter steps to A3.")
  tap_slab(tab, "A3")
  expect logbook(tab) == ["Your Porter steps to A3."]
}

test "one tap takes a hinted step" {
  tab = open_phone(Story(Setup {}))
  tab.tap("Hint")
  expect prompt(tab).starts_with("Hint: Your Hauler steps to A3.")
  if each(true, false) { tap_slab(tab, "A3") } else { tab.tap("To A3") }
  expect logbook(tab) == ["Your Hauler steps to A3. The page's Hauler must find another way."]
}

test "beside a touch screen, one click of a mouse still takes a step" {
  (tab, stage) = (open_phone(Story(Setup {})), Stage(:strait, true))
  a3 = stage.center(4)
  always(
    () => not prompt(tab).contains("Tap again to go."),
    () => press(tab, a3.x, a3.y, width: stage.width()),
  )
  expect logbook(tab) == ["Your Hauler steps to A3. The page's Hauler must find another way."]
}
