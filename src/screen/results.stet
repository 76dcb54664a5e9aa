// How the pages write what became of a value.
import extra/term_ui as ui
import extra/tui { Style }
import ../records { Cell }
import ../wording { quoted }
import ./styles

// Fills the rest of its row, and wraps if it's too long.
pub fn show(prefix: Str, cell: Cell) {
  (text, style) = describe(cell)
  ui.text(prefix + text, style: style, width: :fill)
}

// Returns the value with its losses, or else why it was refused, and the style to show that in.
pub fn describe(cell: Cell) -> (Text, Style) {
  match cell {
    :refused(refused) => (refused.reason.text, styles.bad)
    :filled(value) if value.losses.is_empty() => (quoted(value.text), styles.plain)
    :filled(value) => {
      losses = value.losses.map(loss => loss.text).join(", ")
      ("{quoted(value.text)} {losses}", styles.lossy)
    }
  }
}
