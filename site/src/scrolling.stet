// Keeps the page from scrolling under the mouse. A shorter preview makes the page shorter, which
// would scroll it if its end were in view.
import browser

pub var least_page_height = 0.0

// From now on, the page reaches at least as far as the window's bottom does at this moment.
pub fn hold_page_height() {
  @least_page_height = window.scroll_y + F64(window.inner_height)
}
