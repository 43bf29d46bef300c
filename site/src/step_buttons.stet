// The button for each step that can be taken, and which of them has the focus. Enter takes the step
// whose button has it, so that has to be the step that's previewed.
import browser
import ./outcome { Outcome }
import ./presses
import ./previews
import ./session
import ./words

fn focused_index() -> Int? {
  Window.find(".choice", "").find_where(((_, has_focus)) => has_focus)
}

// With no index, the focus goes to the panel round the buttons.
fn move_focus(index: Int?, may_scroll: Bool) {
  selector = index.map(at => ".choice:nth-child({at + 1})") else ".turn"
  if document.query_selector(selector) is some(next) { next.focus(prevent_scroll: not may_scroll) }
}

// This is for the S key, so it may scroll to bring the button into view.
pub fn focus_next() {
  if session.choices.is_empty() { return }
  move_focus(((focused_index() else -1) + 1) % session.choices.size, may_scroll: true)
}

// It may be the mouse that changed the preview, so the page has to stay where it is.
task keep_focus_with_preview {
  restart on session.preview?.step

  await next_draw()
  if focused_index() is none { return }
  shown = session.choices.find_where(choice => choice.step == session.preview?.step)
  move_focus(shown, may_scroll: false)
}

pub view StepButton(outcome: Outcome) {
  <button
    class="small choice"
    class.costly={outcome.is_costly()}
    on.mousedown={presses.hold_focus(event)}
    on.click={presses.click_place(event, outcome.step.to)}
    on.pointerenter={presses.point_at(event, outcome.step.to)}
    on.pointerleave={presses.point_at(event, none)}
    on.focus={previews.focus_on(outcome.step.to)}
    on.blur={previews.focus_on(none)}
  >
    "To {words.place_name(session.setup.span, outcome.step.to)}"
  </button>
}
