// The mapping table, with a row for each new field.
import extra/term_ui as ui
import extra/tui { Style }
import ../app { App }
import ../field_forms
import ../form { Slot }
import ../review { Review }
import ../steps { describe_chain }
import ./field_panel
import ./list_keys
import ./styles

const columns = [
  ui.TableColumn { title: "New field", width: :at_most(18) },
  ui.TableColumn { title: "Room", width: :fit },
  ui.TableColumn { title: "Source", width: :at_most(22) },
  ui.TableColumn { title: "Steps" },
  ui.TableColumn { title: "Fail", width: :fit, align: :right },
  ui.TableColumn { title: "Lose", width: :fit, align: :right },
  ui.TableColumn { title: "Merge", width: :fit, align: :right },
]

pub fn show(edit state: App) {
  count = state.review.mapping.new_fields.size
  ui.panel("", height: :fill, () => {
    state.cursor.field = ui.table_list(
      "fields",
      columns,
      count,
      state.cursor.field,
      (row, column) => cell(state.review, row, column),
    )
  })

  if ui.is_pressed(:char('n'), help: "new") {
    state.form =
      field_forms.for_new_field(state.review.mapping, Slot.below(state.cursor.field, count))
  }

  if state.review.mapping.new_fields.get(state.cursor.field) is some(field) {
    field_panel.show(state, field)
    field_keys(edit state, state.cursor.field)
  }
}

fn field_keys(edit state: App, at: Size) {
  if ui.is_pressed(:enter, help: "steps") { state.open_chain(none) }
  if ui.is_pressed(:char('p'), help: "pieces") {
    (state.cursor.page, state.cursor.piece) = (:pieces, 0)
  }

  if ui.is_pressed(:char('e'), help: "edit") {
    state.form = field_forms.for_new_field(state.review.mapping, :replace(at))
  }

  if list_keys.move_target(at, state.review.mapping.new_fields.size) is some(target) {
    state.revise((edit plan) => plan.new_fields.swap(at, target))
    state.cursor.field = target
  }

  if ui.is_pressed(:char('d'), help: "delete") {
    state.revise((edit plan) => { _ = plan.new_fields.remove(at) })
  }
}

fn cell(review: Review, row: Size, column: Size) {
  field = review.mapping.new_fields[row]
  match column {
    0 => ui.label(if field.role is :key { "{field.name} (key)" } else { field.name })
    1 => ui.label("{field.room}", align: :right)
    2 => ui.label(
      field.source_description(),
      style: if field.has_source() { styles.plain } else { styles.bad },
    )
    3 => ui.label(describe_chain(field.chain))
    4 => count_label(review.tallies[row].failing, styles.bad)
    5 => count_label(review.tallies[row].losing, styles.lossy)
    else => count_label(review.tallies[row].merged, styles.lossy)
  }
}

fn count_label(count: Int, style: Style) {
  if count == 0 { return ui.label("·", style: styles.muted, align: :right) }
  ui.label("{count}", style: style, align: :right)
}
