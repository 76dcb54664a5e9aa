// The old layout, laid over a sample record.
import extra/term_ui as ui
import ../app { App }
import ../field_forms
import ../form { Slot }
import ../mapping { Mapping, OldField }
import ../wording { quoted }
import ./list_keys
import ./styles

const columns = [
  ui.TableColumn { title: "Old field", width: :at_most(18) },
  ui.TableColumn { title: "Position", width: :fit },
  ui.TableColumn { title: "Goes to", width: :at_most(18) },
  ui.TableColumn { title: "In this record" },
]

pub fn show(edit state: App) {
  plan = copy state.review.mapping
  sample = copy state.review.samples.get(state.cursor.record)
  ui.panel("", height: :fill, () => {
    length_line(plan, state.cursor.record, sample)
    (count, selected) = (plan.old_fields.size, state.cursor.old_field)
    state.cursor.old_field = ui.table_list("layout", columns, count, selected, (row, column) => {
      cell(plan, sample else "", row, column)
    })

    if plan.old_fields.get(state.cursor.old_field) is some(field) { uses_line(plan, field) }
  })

  keys(edit state, plan, state.cursor.old_field)
}

fn length_line(plan: Mapping, record: Size, sample: Str?) {
  expected = "The layout has {plan.old_length().with_noun("character", "characters")}"
  line = sample else return ui.label("{expected}.")
  style = if line.char_count() == plan.old_length() { styles.plain } else { styles.bad }
  ui.label("{expected}, and record {record + 1} has {line.char_count()}.", style: style)
}

// The table's column has room for only a name or two.
fn uses_line(plan: Mapping, field: OldField) {
  users = users_of(plan, field)
  if not users.is_empty() { ui.text("{field.name} goes to {users.join(", ")}.") }
}

fn users_of(plan: Mapping, field: OldField) -> List<Text> {
  plan.new_fields.filter(each => each.reads(field.name)).map(each => copy each.name)
}

// The record is cut up even if it's the wrong length, which helps while a layout is being entered.
fn cell(plan: Mapping, line: Str, row: Size, column: Size) {
  field = plan.old_fields[row]
  start = plan.old_fields[..row].sum(each => each.width)
  match column {
    0 => ui.label(if field.is_key { "{field.name} (key)" } else { field.name })
    1 => ui.label("{start + 1}–{start + field.width}")
    2 => {
      users = users_of(plan, field)
      if users.is_empty() { return ui.label("nowhere", style: styles.lossy) }
      ui.label(users.join(", "))
    }
    else => ui.label(quoted(line[line.first_chars(start).size..].first_chars(field.width)))
  }
}

fn keys(edit state: App, plan: Mapping, at: Size) {
  count = plan.old_fields.size
  if ui.is_pressed(:char('n'), help: "new") {
    state.form = field_forms.for_old_field(plan, Slot.below(at, count))
  }

  if ui.is_pressed(:char('t'), help: "title") { state.form = field_forms.for_title(plan) }
  list_keys.choose_record(edit state)
  if count == 0 { return }

  if ui.is_pressed(:char('e'), help: "edit") or ui.is_pressed(:enter) {
    state.form = field_forms.for_old_field(plan, :replace(at))
  }

  if list_keys.move_target(at, count) is some(target) {
    state.revise((edit draft) => draft.old_fields.swap(at, target))
    state.cursor.old_field = target
  }

  if ui.is_pressed(:char('d'), help: "delete") {
    state.revise((edit draft) => draft.replace_old_field(at, none))
  }
}
