// The "What happens to" panel, with the first examples of each of one new field's problems.
import extra/term_ui as ui
import ../app { App }
import ../mapping { NewField }
import ../problems { Problem }
import ./example_line
import ./styles

// The lines inside the panel, on a terminal of the usual 24 rows.
const usual_lines = 7

pub fn show(state: App, field: NewField) {
  ui.panel("What happens to {field.name}", height: :percent(40), () => {
    ui.scroll("problems of {field.name}", takes_focus: false, () => field_problems(state, field))
  })
}

fn field_problems(state: App, field: NewField) {
  review = state.review
  listed = state.listed_problems().filter(at => is_about(review.problems[at], field))
  hidden_count = review.hidden_count(problem => is_about(problem, field))
  if hidden_count > 0 {
    ui.label("{hidden_count} hidden", style: styles.muted)
  } else if listed.is_empty() {
    ui.label("No problems in the samples.", style: styles.good)
  }

  if listed.is_empty() { return }
  shown = examples_each(listed.size, hidden_count > 0)
  for at in listed {
    problem = review.problems[at]
    records = problem.record_count.with_noun("record", "records")
    hidden = if review.is_hidden[at] { ", hidden" } else { "" }
    more = if problem.examples.size > shown { " (more under Problems)" } else { "" }
    ui.label(
      "{records}: {problem.kind.label()}{hidden}{more}",
      style: styles.of_effect(problem.kind.effect()),
    )
    for example in problem.examples.first_items(shown) { example_line.show(problem.kind, example) }
  }
}

// The problems share the lines equally, and each uses one for its heading. So a lone problem has 6
// examples, and two have 2 each. Each has at least 1, even if they then don't all fit.
fn examples_each(problem_count: Size, shows_hidden_count: Bool) -> Int {
  require problem_count > 0

  lines = if shows_hidden_count { usual_lines - 1 } else { usual_lines }
  max(lines / problem_count - 1, 1)
}

fn is_about(problem: Problem, field: NewField) -> Bool {
  problem.subject == :new_field(field.name) or (problem.subject is :key and field.role is :key)
}
