// What the person is looking at before a step. The pointer, the keys, a tap and a hint can each ask
// for a preview, and there's room for only one.
import ./game { Step }
import ./outcome { Outcome }
import ./web { Place }

var pointed: Place? = none
var focused: Place? = none
pub var tapped: Step? = none
pub var hint: Step? = none

// The answer to something that the person tried, such as a step onto thin ice. It's shown while
// there's no preview.
pub var notice = ""

pub fn pointed_among(choices: [Outcome]) -> Outcome? {
  choices.first_where(choice => choice.step.to == @pointed)
}

pub fn shown_among(choices: [Outcome]) -> Outcome? {
  pointed_among(choices)
    else choices.first_where(choice => choice.step.to == @focused)
    else choices.first_where(choice => choice.step == @tapped)
    else choices.first_where(choice => choice.step == @hint)
}

pub fn point_at(place: Place?) { @pointed = place }

// The keys take over from a pointer that's at rest.
pub fn focus_on(place: Place?) {
  @focused = place
  if place is not none and place != @pointed { @pointed = none }
}

pub fn show_tap(step: Step) { @tapped = step }
pub fn show_hint(step: Step) { @hint = step }

// A hint or a tap's preview would be shown in place of the notice, so they go.
pub fn explain(reason: Str) {
  @notice = reason
  @tapped = none
  @hint = none
}

pub fn drop_notice() { @notice = "" }

// Drops every preview but a hint's.
pub fn look_away() {
  @pointed = none
  @focused = none
  @tapped = none
}

pub fn clear() {
  look_away()
  @hint = none
  @notice = ""
}
