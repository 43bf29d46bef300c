// Tells a finger from the mouse and the keys, for the canvas and the step buttons alike.
import browser
import ./previews
import ./session
import ./web { Place }

// Not every browser's click says that it came from a finger, so that's noted as the press begins.
var is_finger = false

// A shorter preview makes the page shorter, which would scroll it if its end were in view. So the
// page keeps at least the height that reached the window's bottom when the pointer last moved.
pub var least_page_height = 0.0

pub fn begin(event: PointerEvent) { @is_finger = event.touch }

// The pointer and the focus both give previews. If a finger moved either on its way to the click,
// the tap would be judged by a preview that nobody had seen.
pub fn point_at(event: PointerEvent, place: Place?) {
  if event.touch { return }
  @least_page_height = window.scroll_y + F64(window.inner_height)
  previews.point_at(place)
}

pub fn hold_focus(event: PointerEvent) {
  if @is_finger { event.prevent_default() }
}

// A click that comes from Enter has no count.
pub fn click(event: PointerEvent, place: Place) {
  if @is_finger and event.click_count > 0 { session.tap(place) } else { session.step_to(place) }
}
