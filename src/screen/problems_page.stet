// The problems that are in sight, and the examples of the one that's selected.
import extra/term_ui as ui
import ../app { App }
import ../review { Review }
import ./example_line
import ./styles

const columns = [
  ui.TableColumn { title: "Field", width: :at_most(22) },
  ui.TableColumn { title: "Problem" },
  ui.TableColumn { title: "Effect", width: :fit },
  ui.TableColumn { title: "Records", width: :fit, align: :right },
  ui.TableColumn { title: "", width: :fit },  // only while hidden problems are shown
]

pub fn show(edit state: App) {
  listed = state.listed_problems()
  hidden_count = state.review.hidden_count(_ => true)
  ui.panel(if hidden_count == 0 { "" } else { "{hidden_count} hidden" }, height: :fill, () => {
    if state.review.problems.is_empty() {
      ui.label("The samples show no problems.", style: styles.good)
    } else if listed.is_empty() {
      ui.label("Every problem is hidden.", style: styles.muted)
    } else {
      problem_table(edit state, listed)
    }
  })

  if not listed.is_empty() {
    examples_panel(state.review, state.cursor.problem)
    action = if state.review.is_hidden[state.cursor.problem] { "bring back" } else { "hide" }
    if ui.is_pressed(:char('h'), help: action) { state.toggle_hidden() }
  }

  if ui.is_pressed(:char('s'), help: if state.shows_hidden { "stop showing" } else { "show all" }) {
    state.shows_hidden = not state.shows_hidden
  }
}

// If the selected problem is out of sight, the next one is selected, or else the last.
fn problem_table(edit state: App, listed: [Size]) {
  next = listed.find_where(at => at >= state.cursor.problem) else (listed.size - 1)
  shown = if state.shows_hidden { columns[..] } else { columns[..columns.size - 1] }
  selected = ui.table_list("problems", shown, listed.size, next, (row, column) => {
    cell(state.review, listed[row], column)
  })

  state.cursor.problem = listed[selected]
}

fn cell(review: Review, at: Size, column: Size) {
  problem = review.problems[at]
  match column {
    0 => ui.label(problem.subject.label())
    1 => ui.label(problem.kind.label())
    2 => ui.label(problem.kind.effect().text, style: styles.of_effect(problem.kind.effect()))
    3 => ui.label("{problem.record_count}", align: :right)
    else => ui.label(if review.is_hidden[at] { "hidden" } else { "" }, style: styles.muted)
  }
}

fn examples_panel(review: Review, selected: Size) {
  problem = review.problems[selected]

  // In the table, a long name can leave no room for its positions.
  of_part = if problem.subject is :old_part(_, _) { " of {problem.subject.label()}" } else { "" }
  ui.panel("Examples{of_part} (Tab to scroll)", height: :fill, () => {
    ui.component("{selected}", () => {
      ui.scroll_list(
        "examples",
        problem.examples.size,
        at => example_line.show(problem.kind, problem.examples[at]),
      )
    })
  })
}
