// What it means for a list of problems to leave nothing out. Only proofs are here.
import unicode
import ./character_rules { can_be_seen }
import ./characters { looks_blank }
import ./joining
import ./key_rules { old_key_places }
import ./mapping { Mapping, NewField, OldField }
import ./piece_rules { is_read_at }
import ./pieces { Part }
import ./problems { Example, Kind, Problem, Subject }
import ./records { Outcome, Record }
import ./review { Review }
import ./room { Width, without_padding }

// Every problem of every record is among those found, with an example of that record's old value.
pub spec fn lists_all(
  found: [Problem],
  plan: Mapping,
  samples: [Text],
  outcomes: [Outcome],
) -> Bool {
  lists_unreadable(found, samples, outcomes)
    and lists_repeats(found, plan, outcomes)
    and (every index in 0..plan.new_fields.size { lists_field(found, plan, index, outcomes) })
    and (every index in 0..plan.old_fields.size { lists_left_behind(found, plan, index, outcomes) })
}

pub spec fn has_example(examples: [Example], before: [u8], at: Int) -> Bool {
  any example in examples {
    example.change.before == before and any each in example.records { each == at }
  }
}

// A problem of this kind has an example of this old value, in the record at `at`.
pub spec fn lists(found: [Problem], subject: Subject, kind: Kind, before: [u8], at: Int) -> Bool {
  any problem in found {
    problem.subject == subject
      and problem.kind == kind
      and has_example(problem.examples, before, at)
  }
}

pub spec fn lists_unreadable(found: [Problem], samples: [Text], outcomes: [Outcome]) -> Bool {
  every at, outcome in outcomes {
    if outcome is :unreadable(_) {
      at < samples.size and lists(found, :record, :unreadable, samples[at], at)
    }
  }
}

pub spec fn old_key_of(plan: Mapping, record: Record) -> [Text] {
  old_key_places(plan, plan.old_fields.size).map(at => record.old_values.get(at) else "")
}

pub spec fn old_key_text(plan: Mapping, record: Record) -> [u8] {
  old_key_of(plan, record).join("|")
}

// A record that has the same old key as another is listed, whatever became of its new key.
pub spec fn lists_repeats(found: [Problem], plan: Mapping, outcomes: [Outcome]) -> Bool {
  (every field in plan.old_fields { not field.is_key }) or every at, outcome in outcomes {
    every other_at, other in outcomes {
      if at != other_at
          and outcome is :read(a)
          and other is :read(b)
          and old_key_of(plan, a) == old_key_of(plan, b) {
        lists(found, :key, :repeated_key, old_key_text(plan, a), at)
      }
    }
  }
}

// What each of the field's pieces reads in a record, without its padding, and with | between.
pub spec fn old_text(outcome: Outcome, plan: Mapping, field: NewField) -> Text {
  if outcome is :read(record) { joining.old_value(plan, field, record.old_values) } else { "" }
}

pub spec fn new_text(outcome: Outcome, index: Int) -> Text? {
  if outcome is :read(record) and record.cells.get(index) is some(:filled(value)) {
    value.text
  } else {
    none
  }
}

// This is what happened to the record's new field at `index`.
pub spec fn befell(kind: Kind, outcome: Outcome, index: Int) -> Bool {
  outcome is :read(record) and match record.cells.get(index) {
    some(:refused(refused)) => kind == :refused(refused.reason)
    some(:filled(value)) => kind is :lost(loss) and value.losses.has(loss)
    none => false
  }
}

// Spaces around a value don't count, and two blanks aren't different.
spec fn are_different(a: Str, b: Str) -> Bool {
  unicode.trim(a) != unicode.trim(b) and not (looks_blank(a) and looks_blank(b))
}

// Two records have the same new value, though some piece read different old ones.
pub spec fn are_merged(a: Outcome, b: Outcome, index: Int, plan: Mapping, field: NewField) -> Bool {
  new_text(a, index) is not none
    and new_text(a, index) == new_text(b, index)
    and a is :read(mine)
    and b is :read(theirs)
    and any piece in field.pieces {
      piece is :reads(reading)
        and are_different(
          joining.text_read(plan, reading, mine.old_values),
          joining.text_read(plan, reading, theirs.old_values),
        )
    }
}

pub spec fn lists_field(found: [Problem], plan: Mapping, index: Int, outcomes: [Outcome]) -> Bool {
  field = plan.new_fields.get(index) else return true
  every at, outcome in outcomes {
    every kind: Kind {
      if befell(kind, outcome, index)
          or (kind is :merged
            and any other in outcomes { are_merged(outcome, other, index, plan, field) }) {
        lists(found, :new_field(field.name), kind, old_text(outcome, plan, field), at)
      }
    }
  }
}

pub spec fn lists_left_behind(
  found: [Problem],
  plan: Mapping,
  index: Int,
  outcomes: [Outcome],
) -> Bool {
  field = plan.old_fields.get(index) else return true
  every part in plan.unread_parts(field) { lists_part(found, field, part, index, outcomes) }
}

pub spec fn lists_part(
  found: [Problem],
  field: OldField,
  part: Part,
  index: Int,
  outcomes: [Outcome],
) -> Bool {
  every at, outcome in outcomes {
    if seen_in(outcome, index, part) is some(text) {
      lists(found, problems.subject_of(field, part), :left_behind, text, at)
    }
  }
}

// What this part of the old field at `index` holds, without its padding, unless it's blank.
pub spec fn seen_in(outcome: Outcome, index: Int, part: Part) -> Str? {
  :read(record) = outcome else return none
  text = part.text_in(try record.old_values.get(index))
  if looks_blank(text) { none } else { without_padding(text) }
}

// Whatever can be seen in a sample that fits the layout is read by a new field, or else is in an
// example of what isn't carried over.
pub proof fn nothing_seen_is_dropped(review: Review, at: Size, index: Size, position: Width) {
  require at < review.samples.size, index < review.mapping.old_fields.size
  require position <= review.mapping.old_fields[index].width
  claim if records.convert(review.mapping, review.samples[at]) is :read(record) {
    (field, value) = (review.mapping.old_fields[index], record.old_values[index])
    if can_be_seen(Part { first: position, last: position }.text_in(value))
        and not is_read_at(review.mapping, field.name, position) {
      any part: Part {
        part.first <= position <= part.last
          and lists(
            review.problems.value,
            problems.subject_of(field, part),
            :left_behind,
            without_padding(part.text_in(value)),
            at,
          )
      }
    }
  }

  if records.convert(review.mapping, review.samples[at]) is :read(record) {
    prove every part in review.mapping.unread_parts(review.mapping.old_fields[index]) {
      if part.first <= position <= part.last
          and can_be_seen(
            Part { first: position, last: position }.text_in(record.old_values[index])
          ) {
        can_be_seen(part.text_in(record.old_values[index]))
      }
    } by {
      seen_in_part(record.old_values[index], part, position)
    }
  }
}

proof fn seen_in_part(value: Str, part: Part, position: Width) {
  claim if part.first <= position <= part.last <= value.char_count()
      and can_be_seen(Part { first: position, last: position }.text_in(value)) {
    can_be_seen(part.text_in(value))
  }

  if part.first <= position <= part.last <= value.char_count() {
    one = Part { first: position, last: position }.text_in(value)
    seen_in_both(one, part.text_in(value), position - part.first)
  }
}

proof fn seen_in_both(one: Str, whole: Str, at: Int) {
  require utf8_chars(one).size == 1, 0 <= at < utf8_chars(whole).size
  require utf8_chars(whole)[at] == utf8_chars(one)[0]
  claim if can_be_seen(one) { can_be_seen(whole) }
}

// Adding problems, or putting them in another order, loses none.
pub proof fn still_listed(
  some_found: [Problem],
  found: [Problem],
  plan: Mapping,
  samples: [Text],
  outcomes: [Outcome],
) {
  require every problem in some_found { found.has(problem) }
  claim if lists_repeats(some_found, plan, outcomes) { lists_repeats(found, plan, outcomes) }
  claim if lists_unreadable(some_found, samples, outcomes) {
    lists_unreadable(found, samples, outcomes)
  }

  claim every index in 0..plan.new_fields.size {
    if lists_field(some_found, plan, index, outcomes) { lists_field(found, plan, index, outcomes) }
  }

  claim every index in 0..plan.old_fields.size {
    if lists_left_behind(some_found, plan, index, outcomes) {
      lists_left_behind(found, plan, index, outcomes)
    }
  }
}
