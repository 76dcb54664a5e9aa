// Every sample record, and what becomes of each field of the one that's selected.
import extra/term_ui as ui
import ../app { App }
import ../joining
import ../problems
import ../records { Cell }
import ../review { Review }
import ../wording { quoted, spelled_out }
import ./results
import ./styles

const columns = [
  ui.TableColumn { title: "#", width: :fit, align: :right },
  ui.TableColumn { title: "Result", width: :fixed(9) },
  ui.TableColumn { title: "Old record" },
]

pub fn show(edit state: App) {
  count = state.review.samples.size
  if count == 0 {
    return ui.panel(
      "",
      height: :fill,
      () => ui.text("There are no records. Put some in samples.txt, and press r."),
    )
  }

  ui.panel("", height: :fill, () => {
    selected = state.cursor.record
    state.cursor.record = ui.table_list("records", columns, count, selected, (row, column) => {
      record_cell(state.review, row, column)
    })
  })

  at = state.cursor.record
  ui.panel("Record {at + 1}", height: :fill, () => {
    ui.scroll("record", () => fields(state.review, at))
  })

  if ui.is_pressed(:char('n'), help: "next rejected") { state.select_next_rejected() }
}

fn record_cell(review: Review, row: Size, column: Size) {
  match column {
    0 => ui.label("{row + 1}", align: :right)
    1 if review.trial.outcomes[row].is_converted() => ui.label("converted", style: styles.good)
    1 => ui.label("rejected", style: styles.bad)
    else => ui.label(spelled_out(review.samples[row]))
  }
}

fn fields(review: Review, at: Size) {
  match review.trial.outcomes[at] {
    :unreadable(misfit) => {
      reason = problems.explain(misfit, review.mapping)
      ui.text("It doesn't fit the old layout: {reason}.", style: styles.bad)
    }
    :read(record) => for index, field in review.mapping.new_fields {
      before = joining.old_value(review.mapping, field, record.old_values)
      ui.row(gap: 1, () => {
        ui.label(field.name, style: styles.strong, width: :fixed(14))
        change_text(before, record.cells[index])
      })
    }
  }
}

// A value that comes through as it was is shown just once.
fn change_text(before: Str, cell: Cell) {
  is_unchanged = cell is :filled(value) and value.text == before and value.losses.is_empty()
  results.show(if is_unchanged { "" } else { "{quoted(before)} → " }, cell)
}
