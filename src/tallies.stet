// The Mapping page's Fail, Lose and Merge.
import ./mapping { NewField }
import ./problems { Kind, Problem, Subject }

// How many records a new field refuses, loses something of, and merges with another.
pub data Tally { failing: Int, losing: Int, merged: Int }

pub fn Tally.of(field: NewField, found: [Problem], sample_count: Size) -> Tally {
  subject: Subject = :new_field(field.name)
  Tally {
    failing: count_records(subject, found, sample_count, kind => kind is :refused(_)),
    losing: count_records(subject, found, sample_count, kind => kind is :lost(_)),
    merged: count_records(subject, found, sample_count, kind => kind is :merged),
  }
}

// A record counts once, however many of these problems it has.
fn count_records(
  subject: Subject,
  found: [Problem],
  sample_count: Size,
  is_counted: fn(Kind) -> Bool,
) -> Int {
  var is_affected = List.filled(sample_count, false)
  for problem in found {
    if problem.subject != subject or not is_counted(problem.kind) { continue }
    for example in problem.examples {
      for at in example.records { is_affected[at] = true }
    }
  }

  is_affected.count(each => each)
}
