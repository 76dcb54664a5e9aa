// One new field's pieces, with what each reads and gives in a sample record.
import extra/term_ui as ui
import ../app { App }
import ../form { Slot }
import ../joining
import ../mapping { Mapping, NewField }
import ../piece_forms
import ../pieces { Piece, Reading }
import ../records { Cell }
import ../steps { describe_chain }
import ../wording { quoted }
import ./field_panel
import ./list_keys
import ./results
import ./styles

// A long value is cut short, so that it can't push the pieces off the screen.
const most_rows: ui.Length = :at_most(2)

pub fn show(edit state: App) {
  plan = copy state.review.mapping
  field = copy state.field()
  old_values = copy state.old_values()
  ui.panel("Pieces of {field.name} ({field.room})", height: :fill, () => {
    record = "Record {state.cursor.record + 1}"
    if old_values is some(values) {
      ui.row(height: most_rows, () => {
        results.show("{record}, joined: ", Cell.of(() => joining.join(plan, field, values)))
      })
    } else {
      ui.label("{record} has no value to try.", style: styles.muted)
    }

    state.cursor.piece = ui.list("pieces", field.pieces.size, state.cursor.piece, row => {
      piece = field.pieces[row]
      style = if piece.has_source() { styles.plain } else { styles.bad }
      ui.text("{row + 1}. {piece.description()}{settings(plan, field, piece)}", style: style)
      if piece is :reads(reading) and old_values is some(values) {
        ui.row(height: most_rows, () => {
          ui.text("   {quoted(joining.text_read(plan, reading, values))}", width: :fill)
          results.show("→ ", Cell.of(() => joining.run_piece(plan, field, piece, values)))
        })
      }
    })
  })

  field_panel.show(state, field)
  keys(edit state, field.pieces)
}

// The width is left out where it's neither chosen nor used.
fn settings(plan: Mapping, field: NewField, piece: Piece) -> Text {
  :reads(reading) = piece else return ""
  if reading.chain.is_empty() and reading.width is none { return "" }
  room = plan.piece_room(field, reading).map(each => " ({each})") else ""
  if reading.chain.is_empty() { room } else { "{room} › {describe_chain(reading.chain)}" }
}

fn keys(edit state: App, pieces: [Piece]) {
  at = state.cursor.piece
  below = Slot.below(at, pieces.size)
  if ui.is_pressed(:escape, help: "back") { state.cursor.page = :mapping }
  if ui.is_pressed(:char('n'), help: "new") {
    state.form = piece_forms.for_reading(state.review.mapping, below, Reading {})
  }

  if ui.is_pressed(:char('t'), help: "text") { state.form = piece_forms.for_fixed_text(below, "") }
  list_keys.choose_record(edit state)

  piece = pieces.get(at) else return
  if piece is :reads(_) and ui.is_pressed(:enter, help: "steps") { state.open_chain(at) }
  if ui.is_pressed(:char('e'), help: "edit") {
    state.form = match piece {
      :reads(reading) => piece_forms.for_reading(state.review.mapping, :replace(at), reading)
      :fixed(text) => piece_forms.for_fixed_text(:replace(at), text)
    }
  }

  if list_keys.move_target(at, pieces.size) is some(target) {
    state.revise_pieces((edit draft) => draft.swap(at, target))
    state.cursor.piece = target
  }

  if ui.is_pressed(:char('d'), help: "delete") {
    state.revise_pieces((edit draft) => { _ = draft.remove(at) })
  }
}
