// Shows the form that's open, if there is one.
import extra/term_ui as ui
import ../app { App }
import ../form { Input }
import ./styles

pub fn show(edit state: App, now: Moment) {
  edit open = state.form else return
  var is_submitted = false, is_canceled = false
  ui.dialog("form", open.title, width: :fixed(60), () => {
    if not open.note.is_empty() { ui.text("{open.note}\n") }
    for edit input in open.inputs {
      if input_row(edit input) { is_submitted = true }
    }

    ui.autofocus(open.inputs[open.first_input].label)
    ui.text(open.error, style: styles.bad)
    if ui.is_pressed(:enter) { is_submitted = true }
    if ui.is_pressed(:escape) { is_canceled = true }
    ui.label("Enter accept  Esc cancel  Tab next  ←→ choose", style: styles.muted)
  })

  if is_submitted { state.submit(now) }
  if is_canceled { state.form = none }
}

// Returns true at Enter, which a text input takes for itself.
fn input_row(edit input: Input) -> Bool {
  var is_entered = false
  ui.row(gap: 1, () => {
    ui.label(input.label, style: styles.strong, width: :fixed(20))
    if input.choices.is_empty() {
      is_entered = ui.text_input(input.label, edit input.text, placeholder: input.hint)
    } else {
      chooser(edit input)
    }
  })

  is_entered
}

fn chooser(edit input: Input) {
  ui.control(copy input.label, has_focus => {
    style = if has_focus { ui.theme().selection } else { styles.plain }
    ui.label("‹ {input.choices[input.chosen]} ›", style: style)
    if ui.is_pressed(:left) { input.cycle(-1) }
    if ui.is_pressed(:right) or ui.is_pressed(:char(' ')) { input.cycle(1) }
  })
}
