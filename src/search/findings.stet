// Gathers what a search finds into examples, and those into a problem.
import ../problem_rules { lists }
import ../problems { Change, Example, Kind, Problem, Subject }

// The records in which each change happened, in the order that the changes were first seen.
pub type Changes = Map<Change, List<Size>>

pub spec fn is_noted(changes: Changes, before: [u8], at: Int) -> Bool {
  any change, records in changes {
    change.before == before and any each in records { each == at }
  }
}

// Notes that the change happened in the record at `at`. Nothing is listed until `add_problem`.
pub fn note_change(edit changes: Changes, take change: Change, at: Size) {
  changes.get_or_insert(change, []).push(at)
}

// Makes one problem of these changes, with an example for each, unless there are none.
pub fn add_problem(edit found: List<Problem>, subject: Subject, kind: Kind, take changes: Changes) {
  claim (old found).is_prefix_of(found)
  claim every before: Text {
    every at: Size {
      if is_noted(old changes, before, at) { lists(found, subject, kind, before, at) }
    }
  }

  if changes.is_empty() { return }
  var examples = changes.map((change, records) => Example { change, records })

  // Values that became the same are shown together.
  if kind is :merged { examples.sort_by(example => example.change.after else "") }
  record_count = examples.sum(example => example.records.size)
  found.push(Problem { subject, kind, examples, record_count })
}
