// One table of replacement codes, with the unknown codes that the samples have.
import extra/term_ui as ui
import ../app { App }
import ../code_list { CodeRow }
import ../wording { quoted }
import ./field_panel
import ./styles

const columns = [
  ui.TableColumn { title: "Old code" },
  ui.TableColumn { title: "New code" },
  ui.TableColumn { title: "Records", width: :fit, align: :right },
]

pub fn show(edit state: App) {
  rows = copy state.code_rows
  default = copy state.code_table().default
  policy = if default is some(text) { "become {quoted(text)}" } else { "are rejected" }
  ui.panel("Codes for {state.chain_name()}: unknown ones {policy}", height: :fill, () => {
    state.cursor.code = ui.table_list(
      "codes",
      columns,
      rows.size,
      state.cursor.code,
      (row, column) => { cell(rows[row], default, column) },
    )
  })

  field_panel.show(state, state.field())
  keys(edit state, rows.get(state.cursor.code))
}

fn cell(row: CodeRow, default: Text?, column: Size) {
  match column {
    0 => ui.label(quoted(row.code))
    1 => match (row.replacement, default) {
      (some(text), _) => ui.label(quoted(text))
      (none, some(text)) => ui.label("unknown: {quoted(text)} by default", style: styles.lossy)
      (none, none) => ui.label("unknown", style: styles.bad)
    }
    else => ui.label("{row.records}", align: :right)
  }
}

fn keys(edit state: App, selected: CodeRow?) {
  if ui.is_pressed(:escape, help: "back") { state.cursor.page = :chain }
  if ui.is_pressed(:char('n'), help: "new") { state.form = code_list.code_form(none) }
  if ui.is_pressed(:char('f'), help: "default") {
    state.form = code_list.default_form(state.code_table())
  }

  row = selected else return
  if ui.is_pressed(:enter, help: "edit") { state.form = code_list.code_form(row) }
  if row.replacement is not none and ui.is_pressed(:char('d'), help: "delete") {
    state.revise_codes((edit lookup) => code_list.remove_code(edit lookup, row.code))
  }
}
