// What the program remembers of the problems that an analyst has dealt with.
import codec
import json { Json }
import sha256
import ./problems { Change, Kind, Problem, Subject }

// A problem as it was when it was hidden. It has a fingerprint in place of the examples, since
// there can be one of those for every record.
pub data Mark { subject: Subject, kind: Kind, fingerprint: Text }

pub fn Mark.of(problem: Problem) -> Mark {
  Mark { subject: problem.subject, kind: problem.kind, fingerprint: fingerprint_of(problem) }
}

// Whether it's for this field and kind, whatever the examples are now.
pub fn Mark.is_for(self, problem: Problem) -> Bool {
  @subject == problem.subject and @kind == problem.kind
}

// This takes a fingerprint only of a problem that has a mark.
pub fn is_hidden(problem: Problem, marks: [Mark]) -> Bool {
  marks.any(mark => mark.is_for(problem) and mark.fingerprint == fingerprint_of(problem))
}

// Saved marks hold one of these, so a change here would list all of their problems again.
fn fingerprint_of(problem: Problem) -> Text { codec.hex(sha256.sha256(listing(problem))) }

// The examples without their records. They're sorted, since their order comes from the records'.
fn listing(problem: Problem) -> Text {
  var changes: List<Change> = problem.examples.map(example => example.change)
  changes.sort_by(
    change => (change.before[..], change.after is none, change.after else "", change.note[..])
  )
  json.encode(changes)
}
