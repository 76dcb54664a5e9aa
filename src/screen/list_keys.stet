// Keys that several lists share.
import extra/term_ui as ui
import ../app { App }

// Returns the row that the selected one should change places with, if K or J asks for that.
pub fn move_target(selected: Size, count: Size) -> Size? {
  if selected > 0 and ui.is_pressed(:char('K'), help: "up") { return selected - 1 }
  if selected + 1 < count and ui.is_pressed(:char('J'), help: "down") { return selected + 1 }
  none
}

// Left and Right choose the record that a page tries.
pub fn choose_record(edit state: App) {
  if ui.is_pressed(:left) { state.select_record_by(-1) }
  if ui.is_pressed(:right, help: "record") { state.select_record_by(1) }
}
