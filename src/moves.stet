// The keys that move up and down, in either pane.
import extra/term_ui as ui

// Returns how far the key that was pressed moves down, or up if it's negative. `page` is how far a
// page key moves, and `whole` is far enough to reach either end.
pub fn pressed(page: Int, whole: Int) -> Int? {
  if ui.is_pressed(:down) or ui.is_pressed(:char('j')) { return 1 }
  if ui.is_pressed(:up) or ui.is_pressed(:char('k')) { return -1 }
  if ui.is_pressed(:page_down) or ui.is_pressed(:char(' ')) { return page }
  if ui.is_pressed(:page_up) { return -page }
  if ui.is_pressed(:end) { return whole }
  if ui.is_pressed(:home) { return -whole }
  none
}
