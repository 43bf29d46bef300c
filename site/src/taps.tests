// A finger can't point without pressing, so its first tap previews a step and its second takes it.
import test_tabs { BrowserTab, css, wait }
import ./game { Game, Step }
import ./outcome { outcome_of }
import ./page_helpers {
  Form, click_at, hover_at, logbook, on_canvas, open_phone, picked, prompt, set_out, slide_finger,
  tap_at,
}
import ./spots { spot }
import ./stage { Stage }
import ./story { Setup, Story, replay }
import ./story_helpers { save_of }
import ./walkers { Side }
import ./web { east_bank }
import ./words

with test_tabs

fn tap_slab(tab: BrowserTab, name: Str) {
  stage = Stage(:strait, true)
  slab = stage.slabs.first_where(other => other.name() == name) else panic("there's no such slab")
  tap_at(tab, stage.center(slab.place))
}

test "a tap previews a step, and a tap on the same step's button takes it" {
  tab = open_phone()
  tap_slab(tab, "A3")
  expect logbook(tab).is_empty()
  expect prompt(tab)
    == "If you go there: Your Hauler steps to A3. The page's Hauler must find another way. Tap again to go."
  tap_slab(tab, "A1")
  expect logbook(tab).is_empty()
  expect prompt(tab) == "If you go there: Your Hauler steps to A1. Tap again to go."
  wait(each(0s, 20s))
  tab.tap("To A1")
  expect logbook(tab) == ["Your Hauler steps to A1."]
}

test "a refused tap drops the preview, and so does picking a walker" {
  (told, stage) = (Story(Setup {}, opener: :west), Stage(:strait, true))
  tab = open_phone(save: save_of(told))
  tap_slab(tab, "A3")
  tap_slab(tab, "A4")
  expect prompt(tab) == "A4 has 1 to spare, and your Hauler weighs 3."
  tap_slab(tab, "A3")
  tap_at(tab, spot(stage, told.game(), :west_porter).plus(0.0, -24.0))
  tap_slab(tab, "A3")
  expect logbook(tab).is_empty()
  expect prompt(tab).starts_with("If you go there: Your Porter steps to A3.")
  tap_slab(tab, "A3")
  expect logbook(tab) == ["Your Porter steps to A3."]
}

test "one tap takes a hinted step" {
  tab = open_phone()
  tab.tap("Hint")
  expect prompt(tab).starts_with("Hint: Your Hauler steps to A3.")
  if each(true, false) { tap_slab(tab, "A3") } else { tab.tap("To A3") }
  expect logbook(tab) == ["Your Hauler steps to A3. The page's Hauler must find another way."]
}

test "beside a touch screen, one click of a mouse still takes a step" {
  (tab, stage) = (open_phone(), Stage(:strait, true))
  a3 = stage.center(4)
  always(() => not prompt(tab).contains("Tap again to go."), () => click_at(tab, a3))
  expect logbook(tab) == ["Your Hauler steps to A3. The page's Hauler must find another way."]
}

// The Hauler is on A3, from where it can step to the west bank or to B3.
fn after_one_step() -> Story {
  replay(
    Setup {},
    [Step { walker: :west_hauler, to: 4 }, Step { walker: :east_hauler, to: 24 }],
    opener: :west,
  )
}

test "Undo and a new crossing each drop a tap's preview" {
  tab = open_phone()
  for target in ["To A1", "To A1"] { tab.tap(target) }
  wait(2s)
  tab.press("2")
  tap_slab(tab, "A3")
  expect prompt(tab).ends_with("Tap again to go.")
  if each(true, false) {
    tab.tap("Undo")
  } else {
    set_out(tab, Form { span: :strait, number: 373 })
  }

  expect prompt(tab).starts_with("Get more weight")
  tap_slab(tab, "A3")
  expect logbook(tab).is_empty()
}

test "after a finger, a click or Enter still takes a step at once" {
  tab = open_phone()
  if each(true, false) {
    tab.tap("To A1")
  } else {
    tab.finger_down("To A1", 10.0, 10.0)
    tab.cancel_touch()
  }

  if each(true, false) { tab.click("To A2") } else { tab.press_in("To A2", "enter") }
  expect logbook(tab).size == 1 and prompt(tab).starts_with("Your Hauler steps to A2.")
}

test "a finger that trembles still only previews, and one that scrolls does nothing" {
  (tab, stage) = (open_phone(), Stage(:strait, true))
  (a3, slide) = (on_canvas(tab, stage.center(4)), each(3.0, 80.0))
  slide_finger(tab, a3, a3.plus(0.0, -slide))
  expect logbook(tab).is_empty() and prompt(tab).contains("A3") == (slide == 3.0)
}

fn description(game: Game, step: Step) -> Text {
  words.describe(:strait, outcome_of(game, step) else panic("it isn't allowed"))
}

fn previewed(tab: BrowserTab, game: Game) -> Step? {
  line = prompt(tab)
  game.steps().first_where(step => line.contains(": {description(game, step)}"))
}

// The first or the last of the chosen walker's steps.
type End = first | last

fn step_at(end: End, tab: BrowserTab, game: Game) -> Step {
  title = picked(tab)[0]
  steps = game.steps().filter(step => step.walker.title == title).sorted_by(step => step.to)
  steps[if end == :first { 0 } else { steps.size - 1 }]
}

type Act =
  | tap_place(End)
  | tap_button(End)
  | tap_too_far
  | tap_walker
  | hint
  | next_step
  | mouse_over

// Returns whether a step was taken.
fn act_out(act: Act, tab: BrowserTab, game: Game) -> Bool {
  stage = Stage(:strait, true)
  match act {
    :tap_place(end) | :tap_button(end) => {
      (step, shown) = (step_at(end, tab, game), previewed(tab, game))
      if act is :tap_place(_) {
        tap_at(tab, stage.center(step.to).plus(34.0, 8.0))
      } else {
        tab.tap("To {words.place_name(:strait, step.to)}")
      }

      if step == shown {
        expect logbook(tab).size == 3 and logbook(tab)[0] == description(game, step)
        return true
      }

      expect prompt(tab).ends_with(": {description(game, step)} Tap again to go.")
    }
    :tap_too_far => {
      step = Step { ..step_at(:first, tab, game), to: east_bank }
      tap_at(tab, stage.center(east_bank))
      expect prompt(tab) == words.refusal(:strait, game, step)
    }
    :tap_walker => {
      tap_at(tab, spot(stage, game, :west_hauler).plus(0.0, -24.0))
      expect previewed(tab, game) is none
    }
    :hint => {
      tab.tap("Hint")
      expect prompt(tab).starts_with("Hint: ")
    }
    :next_step => tab.press("s")
    :mouse_over => {
      step = step_at(:last, tab, game)
      at = stage.center(step.to)
      for aside in [4.0, 0.0] { hover_at(tab, at.plus(aside, 0.0)) }
      expect previewed(tab, game) == step
    }
  }

  // Enter would take the step whose button has the focus.
  for button in tab.texts(css(".choice:focus")) {
    expect previewed(tab, game).map(step => "To {words.place_name(:strait, step.to)}") == button
  }

  expect logbook(tab).size == 2
  false
}

test "after any two acts, a tap takes the step that's previewed, and only previews any other" {
  set_time_limit(240s)
  taps: List<Act> = [:tap_place(:first), :tap_button(:last), :tap_place(:last), :tap_button(:first)]
  acts: List<Act> = taps[..2] + [:tap_too_far, :tap_walker, :hint, :next_step, :mouse_over]
  first = each(acts)
  told = after_one_step()
  tab = open_phone(save: save_of(told))
  for second in acts {
    for last in taps {
      tab.press("3")
      if [first, second, last].any(act => act_out(act, tab, told.game())) { tab.tap("Undo") }
    }
  }
}
