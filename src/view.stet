// What the screen shows, and what each key does.
import extra/term_ui as ui
import extra/tui { Style }
import ./app { App }

const field_columns = [
  ui.TableColumn { title: "New field", width: :fit },
  ui.TableColumn { title: "Room", width: :fit },
  ui.TableColumn { title: "Source", width: :fit },
  ui.TableColumn { title: "Steps" },
]

// This runs again after every key, so change the state only inside a handler.
pub fn show(edit state: App) {
  ui.label(state.mapping.title, style: Style { bold: true })
  ui.label("{state.trial.converted} converted, {state.trial.rejected} rejected")
  fields = state.mapping.new_fields
  state.field = ui.table_list("fields", field_columns, fields.size, state.field, (row, column) => {
    field = fields[row]
    match column {
      0 => ui.label(field.name)
      1 => ui.label("{field.room}")
      2 => ui.label(field.source else "none")
      else => ui.label(field.chain.map(step => step.description()).join(", "))
    }
  })

  if ui.is_pressed(:char('q'), help: "quit") { ui.quit() }
  ui.key_help()
}
