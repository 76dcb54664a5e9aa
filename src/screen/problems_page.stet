// The problems that are in sight, and the examples of the one that's selected.
import unicode
import extra/term_ui as ui
import extra/tui { Run, Style }
import ../app { App }
import ../mapping { NewField }
import ../problems { Example, Kind, Problem }
import ../review { Review }
import ../wording { quoted, record_numbers, spelled_out }
import ./styles

const columns = [
  ui.TableColumn { title: "Field", width: :at_most(22) },
  ui.TableColumn { title: "Problem" },
  ui.TableColumn { title: "Effect", width: :fit },
  ui.TableColumn { title: "Records", width: :fit, align: :right },
  ui.TableColumn { title: "", width: :fit },  // only while hidden problems are shown
]

pub fn show(edit state: App) {
  listed = state.listed_problems()
  hidden_count = state.review.hidden_count(_ => true)
  ui.panel(if hidden_count == 0 { "" } else { "{hidden_count} hidden" }, height: :fill, () => {
    if state.review.problems.is_empty() {
      ui.label("The samples show no problems.", style: styles.good)
    } else if listed.is_empty() {
      ui.label("Every problem is hidden.", style: styles.muted)
    } else {
      problem_table(edit state, listed)
    }
  })

  if not listed.is_empty() {
    examples_panel(state.review, state.cursor.problem)
    action = if state.review.is_hidden[state.cursor.problem] { "bring back" } else { "hide" }
    if ui.is_pressed(:char('h'), help: action) { state.toggle_hidden() }
  }

  if ui.is_pressed(:char('s'), help: if state.shows_hidden { "stop showing" } else { "show all" }) {
    state.shows_hidden = not state.shows_hidden
  }
}

// If the selected problem is out of sight, the next one is selected, or else the last.
fn problem_table(edit state: App, listed: [Size]) {
  next = listed.find_where(at => at >= state.cursor.problem) else (listed.size - 1)
  shown = if state.shows_hidden { columns[..] } else { columns[..columns.size - 1] }
  selected = ui.table_list("problems", shown, listed.size, next, (row, column) => {
    cell(state.review, listed[row], column)
  })

  state.cursor.problem = listed[selected]
}

fn cell(review: Review, at: Size, column: Size) {
  problem = review.problems[at]
  match column {
    0 => ui.label(problem.subject.label())
    1 => ui.label(problem.kind.label())
    2 => ui.label(problem.kind.effect().text, style: styles.of_effect(problem.kind.effect()))
    3 => ui.label("{problem.record_count}", align: :right)
    else => ui.label(if review.is_hidden[at] { "hidden" } else { "" }, style: styles.muted)
  }
}

fn examples_panel(review: Review, selected: Size) {
  problem = review.problems[selected]

  // In the table, a long name can leave no room for its positions.
  of_part = if problem.subject is :old_part(_, _) { " of {problem.subject.label()}" } else { "" }
  ui.panel("Examples{of_part} (Tab to scroll)", height: :fill, () => {
    ui.component("{selected}", () => {
      ui.scroll_list(
        "examples",
        problem.examples.size,
        at => example_line(problem.kind, problem.examples[at]),
      )
    })
  })
}

// Shows the first examples of each of one new field's problems.
pub fn field_panel(state: App, field: NewField) {
  ui.panel("What happens to {field.name}", height: :percent(40), () => {
    ui.scroll("problems of {field.name}", takes_focus: false, () => field_problems(state, field))
  })
}

fn field_problems(state: App, field: NewField) {
  review = state.review
  listed = state.listed_problems().filter(at => is_about(review.problems[at], field))
  hidden_count = review.hidden_count(problem => is_about(problem, field))
  if hidden_count > 0 {
    ui.label("{hidden_count} hidden", style: styles.muted)
  } else if listed.is_empty() {
    ui.label("No problems in the samples.", style: styles.good)
  }

  shown = match listed.size {
    1 if hidden_count > 0 => 5  // The count takes a line.
    1 => 6
    2 => 2
    else => 1
  }

  for at in listed {
    problem = review.problems[at]
    records = problem.record_count.with_noun("record", "records")
    hidden = if review.is_hidden[at] { ", hidden" } else { "" }
    more = if problem.examples.size > shown { " (more under Problems)" } else { "" }
    ui.label(
      "{records}: {problem.kind.label()}{hidden}{more}",
      style: styles.of_effect(problem.kind.effect()),
    )
    for example in problem.examples.first_items(shown) { example_line(problem.kind, example) }
  }
}

fn is_about(problem: Problem, field: NewField) -> Bool {
  problem.subject == :new_field(field.name) or (problem.subject is :key and field.role is :key)
}

fn example_line(kind: Kind, example: Example) {
  change = example.change
  var runs: List<Run> = [
    Run { text: "  {record_numbers(example.records, 2).pad_end(4)} ", style: styles.muted },
  ]
  runs.append(old_value_runs(kind, change.before, change.after else ""))
  if change.after is some(after) { runs.push(Run { text: " → {quoted(after)}" }) }
  runs.push(Run { text: " {spelled_out(change.note)}", style: styles.muted })
  ui.styled_text(runs)
}

// The part that's cut off is underlined, if the rest was left as it was.
fn old_value_runs(kind: Kind, before: Str, after: Str) -> List<Run> {
  if kind == :lost(:shortened) and unicode.trim(before).strip_prefix(after) is some(cut) {
    return [
      Run { text: "\"{spelled_out(after)}" },
      Run { text: spelled_out(cut), style: Style { ..styles.bad, underline: true } },
      Run { text: "\"" },
    ]
  }

  [Run { text: quoted(before) }]
}
