// What the program remembers of the problems that an analyst has dealt with.
import codec
import json { Json }
import sha256
import ./problems { Change, Kind, Problem, Subject }

// A problem as it was when it was hidden. It has a fingerprint in place of the examples, since
// there can be one of those for every record.
pub data Hiding { subject: Subject, kind: Kind, fingerprint: Text }

pub spec fn is_hiding_of(hiding: Hiding, problem: Problem) -> Bool {
  hiding.subject == problem.subject
    and hiding.kind == problem.kind
    and hiding.fingerprint == fingerprint_of(problem)
}

pub fn Hiding.of(problem: Problem) -> Hiding {
  claim is_hiding_of(result, problem)

  Hiding { subject: problem.subject, kind: problem.kind, fingerprint: fingerprint_of(problem) }
}

// Whether it's for this field and kind, whatever the examples are now.
pub fn Hiding.is_for(self, problem: Problem) -> Bool {
  @subject == problem.subject and @kind == problem.kind
}

// This takes a fingerprint only of a problem that has a hiding.
pub fn is_hidden(problem: Problem, hidings: [Hiding]) -> Bool {
  claim result == any each in hidings { is_hiding_of(each, problem) }

  hidings.any(each => each.is_for(problem) and each.fingerprint == fingerprint_of(problem))
}

// Saved hidings hold one of these, so a change here would list all of their problems again.
fn fingerprint_of(problem: Problem) -> Text {
  claim result == codec.hex(sha256.sha256_of(listing(problem)))

  codec.hex(sha256.sha256(listing(problem)))
}

fn listing(problem: Problem) -> Text {
  claim json.spells(result, changes_of(problem))

  json.encode(changes_of(problem))
}

// The examples without their records. They're sorted, since their order comes from the records'.
fn changes_of(problem: Problem) -> List<Change> {
  claim every example in problem.examples { result.has(example.change) }
  claim every change in result { has_example(problem, change) }

  var changes = problem.examples.map(example => example.change)
  changes.sort_by(
    change => (change.before[..], change.after is none, change.after else "", change.note[..])
  )
  changes
}

spec fn has_example(problem: Problem, change: Change) -> Bool {
  any example in problem.examples { example.change == change }
}

// So unless two texts have the same SHA-256, a hiding hides only the examples that it was made
// from.
pub proof fn nothing_new_is_hidden(then: Problem, now: Problem) {
  claim if listing(then) == listing(now) {
    json.try_decode<List<Change>>(listing(then)) == changes_of(then)
      and changes_of(then) == changes_of(now)
      and every example in now.examples { has_example(then, example.change) }
  }
}
