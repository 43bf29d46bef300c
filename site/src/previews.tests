import test_tabs { BrowserTab, css }
import ./page_helpers { hover_at, open_page, picked, prompt, resume }
import ./stage { Point }
import ./story_helpers { before_the_rescue }

with test_tabs

type Glance = next_step | hint | scout | hauler | over_button | over_slab | over_sky

fn glance(tab: BrowserTab, kind: Glance, slab: Str, center: Point) {
  match kind {
    :next_step => tab.press("s")
    :hint => tab.press("h")
    :scout => tab.press("1")
    :hauler => tab.press("3")
    :over_button => tab.hover("To {slab}")
    :over_slab => hover_at(tab, center)
    :over_sky => hover_at(tab, Point(600.0, 20.0))
  }

  // Enter would take the step whose button has the focus.
  walker = picked(tab)[0]
  for button in tab.texts(css(".choice:focus")) {
    expect prompt(tab).contains(": Your {walker} steps to {button[3..]}.")
  }

  if kind == :next_step { expect tab.count(css(".choice:focus")) == 1 }
  if kind == :hint { expect prompt(tab).starts_with("Hint: ") }
  if kind == :over_slab {
    expect prompt(tab).contains(": Your {walker} steps to {slab}.")
  }

  if kind is :over_slab | :over_sky {
    expect tab.is_visible(css(".pointing")) == (kind == :over_slab)
  }
}

test "after any two glances, Enter and a click would do just what's shown" {
  set_time_limit(120s)

  // Before the rescue the Hauler is across, so picking it brings a notice.
  (tab, slab, center) = if each(true, false) {
    (open_page(), "A2", Point(216.0, 299.0))
  } else {
    (resume(before_the_rescue()), "B2", Point(408.0, 432.0))
  }

  for first in Glance.all {
    for second in Glance.all {
      for kind in [Glance.next_step, first, second] { glance(tab, kind, slab, center) }
    }
  }
}

test "a pointer that strays over nothing leaves the keys their step" {
  tab = open_page()
  tab.press("s")
  hover_at(tab, Point(600.0, 20.0))
  tab.hover(css("h1"))
  expect tab.is_focused("To A1") and prompt(tab) == "If you go there: Your Hauler steps to A1."
}
