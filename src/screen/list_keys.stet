// Keys that several lists share.
import extra/term_ui as ui

// Returns the row that the selected one should change places with, if K or J asks for that.
pub fn move_target(selected: Size, count: Size) -> Size? {
  if selected > 0 and ui.is_pressed(:char('K'), help: "up") { return selected - 1 }
  if selected + 1 < count and ui.is_pressed(:char('J'), help: "down") { return selected + 1 }
  none
}
