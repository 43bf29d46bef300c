// Follows a press from its start to its click, and decides what it does. The views only pass their
// events on, and the functions here are in the order in which those come.
import browser
import ./previews
import ./scrolling
import ./session
import ./spots { Target }
import ./web { Place }

// Not every browser's click says that it came from a finger, so that's noted as the press begins.
var is_finger = false

// What a press in the picture began on, for as long as it stays there. The browser reports a click
// wherever on the canvas a press began and ended, so that alone can't be trusted.
var pressed: Target? = none

// The pointer and the focus both give previews. If a finger moved either on its way to the click,
// the tap would be judged by a preview that nobody had seen. So it doesn't point, and `hold_focus`
// keeps it from taking the focus.
pub fn point_at(event: PointerEvent, place: Place?) {
  if event.touch { return }
  scrolling.hold_page_height()
  previews.point_at(place)
}

// This hears every press on the page, since a finger that lands beside a button may still click it.
pub fn begin(event: PointerEvent) { @is_finger = event.touch }

pub fn begin_in_picture(target: Target?) { @pressed = target }

pub fn go_on_in_picture(target: Target?) {
  if target != @pressed { @pressed = none }
}

pub fn hold_focus(event: PointerEvent) {
  if @is_finger { event.prevent_default() }
}

pub fn click_picture(event: PointerEvent, target: Target?) {
  go_on_in_picture(target)
  match @pressed {
    some(:walker(walker)) => session.choose(walker)
    some(:place(place)) => click_place(event, place)
    none => {}
  }
}

// A place is clicked in the picture or by its button. A click that comes from Enter has no count.
pub fn click_place(event: PointerEvent, place: Place) {
  if @is_finger and event.click_count > 0 { session.tap(place) } else { session.step_to(place) }
}
