// One new field's steps, with what each makes of a sample record.
import extra/term_ui as ui
import ../app { App }
import ../codes { CodeTable }
import ../form { Slot }
import ../joining
import ../records { Cell }
import ../room { Room }
import ../step_forms
import ../steps { Step }
import ../wording { quoted }
import ./field_panel
import ./list_keys
import ./results
import ./styles

table Offer      | key: Char | title: Str {
  trim           | 't'       | "trim spaces at both ends"
  capitals       | 'c'       | "turn into capitals"
  remove_accents | 'a'       | "remove accents"
  strip_zeros    | 'z'       | "strip leading zeros"
  pad_zeros      | 'p'       | "pad with zeros to the width"
  shorten        | 's'       | "shorten to fit"
  date           | 'd'       | "convert a date"
  amount         | 'm'       | "convert an amount"
  replace        | 'r'       | "replace codes from a table"
}

const columns = [
  ui.TableColumn { title: "Step", width: :at_most(40) },
  ui.TableColumn { title: "Gives" },
]

pub fn show(edit state: App) {
  chain = copy state.chain()
  sample = sample_input(state)
  ui.panel(title(state), height: :fill, () => {
    if sample is some((text, _)) {
      ui.label("Record {state.cursor.record + 1} has {quoted(text)}")
    } else {
      ui.label("Record {state.cursor.record + 1} has no value to try.", style: styles.muted)
    }

    state.cursor.step = ui.table_list(
      "steps",
      columns,
      chain.size,
      state.cursor.step,
      (row, column) => {
        if column == 0 { return ui.label("{row + 1}. {chain[row].description()} ") }
        if sample is some((text, room)) { step_result(chain, row, text, room) }
      },
    )
  })

  field_panel.show(state, state.field())
  keys(edit state, chain.size)
  if state.is_adding_step {
    step_menu(edit state, Slot.below(state.cursor.step, chain.size))
  }
}

fn title(state: App) -> Text {
  field = state.field()
  if state.cursor.open_piece is some(at) and field.pieces[at] is :reads(reading) {
    room = state.review.mapping.piece_room(field, reading).map(each => " ({each})") else ""
    return "Steps from {field.pieces[at].description()} to {state.chain_name()}{room}"
  }

  source = if field.has_source() { field.source_description() } else { "no source" }
  "Steps from {source} to {field.name} ({field.room})"
}

fn sample_input(state: App) -> (Text, Room)? {
  old_values = try state.old_values()
  joining.chain_input(
    state.review.mapping,
    state.field(),
    state.cursor.open_piece,
    old_values,
  ) catch _ {
    none
  }
}

// Shows nothing if an earlier step refuses the value.
fn step_result(chain: [Step], step: Size, old_value: Str, room: Room) {
  before = steps.run_chain(chain[..step], old_value, room) catch _ { return }
  made = Cell.of(() => steps.run_chain(chain[step..step + 1], before.text, room))
  (text, style) = results.describe(made)
  ui.label(text, style: style)
}

fn keys(edit state: App, count: Size) {
  if ui.is_pressed(:escape, help: "back") {
    state.cursor.page = if state.cursor.open_piece is none { :mapping } else { :pieces }
  }

  if ui.is_pressed(:char('n'), help: "new") { state.is_adding_step = true }
  list_keys.choose_record(edit state)

  at = state.cursor.step
  step = copy state.chain().get(at) else return
  if step is :date(rule) and ui.is_pressed(:enter, help: "edit") {
    state.form = step_forms.for_date(:replace(at), rule)
  }

  if step is :amount(rule) and ui.is_pressed(:enter, help: "edit") {
    state.form = step_forms.for_amount(:replace(at), rule)
  }

  if step is :replace(_) and ui.is_pressed(:enter, help: "codes") { open_codes(edit state) }
  if list_keys.move_target(at, count) is some(target) {
    state.revise_chain((edit chain) => chain.swap(at, target))
    state.cursor.step = target
  }

  if ui.is_pressed(:char('d'), help: "delete") {
    state.revise_chain((edit chain) => { _ = chain.remove(at) })
  }
}

fn step_menu(edit state: App, slot: Slot) {
  ui.dialog("step menu", "Add a step", width: :fixed(38), () => {
    for offer in Offer.all {
      ui.label("  {offer.key}  {offer.title}")
      if ui.is_pressed(:char(offer.key)) {
        state.is_adding_step = false
        add_step(edit state, slot, offer)
      }
    }

    ui.label("Esc  cancel", style: styles.muted)
    if ui.is_pressed(:escape) { state.is_adding_step = false }
  })
}

fn add_step(edit state: App, slot: Slot, offer: Offer) {
  match offer {
    :trim => state.put_step(slot, :trim)
    :capitals => state.put_step(slot, :capitals)
    :remove_accents => state.put_step(slot, :remove_accents)
    :strip_zeros => state.put_step(slot, :strip_zeros)
    :pad_zeros => state.put_step(slot, :pad_zeros)
    :shorten => state.put_step(slot, :shorten)
    :date => state.form = step_forms.for_date(slot, none)
    :amount => state.form = step_forms.for_amount(slot, none)
    :replace => {
      state.put_step(slot, :replace(CodeTable {}))
      open_codes(edit state)
    }
  }
}

fn open_codes(edit state: App) {
  state.cursor.code = 0
  state.open_codes()
}
