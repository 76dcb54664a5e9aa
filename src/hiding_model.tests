// Compares hiding with a slow model, which remembers the examples themselves.
import ./app { App }
import ./examples { review_of, towns }
import ./pieces { Piece }
import ./problems { Change, Kind, Problem, Subject }
import ./steps { Step }

type Remembered = Map<(Subject, Kind), Set<Change>>

fn changes_of(problem: Problem) -> Set<Change> {
  Set.of(problem.examples.map(example => example.change))
}

fn hides(remembered: Remembered, problem: Problem) -> Bool {
  remembered.get((problem.subject, problem.kind)) == changes_of(problem)
}

// Between them, these can have every kind of problem.
table Town | record: Str {
  tanger   | "001Tanger  "
  tangero  | "002Tangero "
  meknes   | " 12Meknès  "
  safi     | "12 Safi    "
  nameless | "003        "
  short    | "004"
}

type Action =
  | toggle(u8)
  | undo
  | approve
  | widen
  | shorten
  | trim_key
  | rename
  | unread
  | add_or_remove(Town)
  | repeat(Town)
  | turn_around

fn toggle_step(edit chain: List<Step>, step: Step) {
  if chain.is_empty() { chain.push(step) } else { chain.clear() }
}

// Each edit is its own opposite, so that problems often come back as they were.
fn App.edit_by(edit self, action: Action) {
  @revise((edit plan) => {
    if action is :trim_key { return toggle_step(edit plan.new_fields[0].chain, :trim) }
    edit field = plan.new_fields[1]
    match action {
      :widen => field.room.width = 9 - field.room.width
      :shorten => toggle_step(edit field.chain, :shorten)
      :rename => field.name = if field.name == "name" { "town" } else { "name" }
      else => field.pieces = if field.has_source() { [] } else { [Piece.plain("NAME")] }
    }
  })
}

fn App.change_samples_by(edit self, action: Action) {
  var samples = copy @review.samples.value
  match action {
    :add_or_remove(town) if samples.any(line => line == town.record) =>
      samples.retain(line => line != town.record)
    :add_or_remove(town) | :repeat(town) => samples.insert(0, town.record)
    else => samples.reverse()
  }

  @replace_samples(samples)
}

test "a problem is hidden just while it has the examples that it had when it was last hidden" (
  actions: List<Action>,
) {
  var state = App { review: review_of(towns(), Town.all.map(town => town.record)) }
  var remembered = Remembered(), history = List<Remembered>()
  for action in actions {
    before = copy state.review
    match action {
      :toggle(row) => {
        if before.problems.is_empty() { continue }
        state.cursor.problem = row % before.problems.size
        state.toggle_hidden()
        expect state.review.approval == before.approval and state.review.counts() == before.counts()

        history.push(remembered)
        problem = before.problems[state.cursor.problem]
        if hides(remembered, problem) {
          _ = remembered.swap_remove((problem.subject, problem.kind))
        } else {
          remembered[(problem.subject, problem.kind)] = changes_of(problem)
        }
      }
      :undo => {
        state.undo()
        if history.pop() is some(earlier) { remembered = earlier }
        expect state.review.mapping != before.mapping or state.review.approval == before.approval
      }
      :approve => if before.blocker() is none { state.review.approve("Salma", Moment.epoch()) }
      :add_or_remove(_) | :repeat(_) | :turn_around => state.change_samples_by(action)
      else => {
        state.edit_by(action)
        history.push(remembered)
      }
    }

    found = state.review.problems
    expect state.listed_problems().map(at => found[at])
      == found.filter(problem => not hides(remembered, problem))
  }
}
