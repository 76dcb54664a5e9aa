// Says what a trial refused, cut off, merged or lost, with an example for each different value.
import json { Json }
import unicode
import ./joining
import ./keys { Key }
import ./mapping { Mapping, NewField, OldField }
import ./pieces { Part }
import ./problem_rules { befell, lists, new_text, old_text }
import ./records { Cell, Misfit, Outcome }
import ./room { is_blank, without_padding }
import ./trial { Trial }
import ./values { Loss, Refusal }

pub type Subject = key | record | new_field(Text) | old_field(Text) | old_part(Text, Part)

pub type Kind =
  | collision
  | unreadable
  | refused(Refusal)
  | lost(Loss)
  | merged
  | repeated_key
  | left_behind

// The worst comes first.
pub table Effect  | text: Str {
  blocks_approval | "blocks approval"
  rejects         | "rejects the record"
  loses           | "loses detail"
  warns           | "needs a look"
}

// What happened to an old value: it became another, or else `note` says why it didn't.
pub data Change is Json { before: Text, after: Text? = none, note: Text = "" }

// `records` has the position of each record in which this happened.
pub data Example { change: Change, records: List<Size> }

pub data Problem { subject: Subject, kind: Kind, examples: List<Example>, record_count: Int }
  where not examples.is_empty()

pub fn Subject.label(self) -> Text {
  match self {
    :key => "(key)"
    :record => "(record)"
    :new_field(name) | :old_field(name) => name
    :old_part(name, part) => "{name} {part}"
  }
}

pub fn Kind.label(self) -> Str {
  match self {
    :collision => "different keys become equal"
    :unreadable => "doesn't fit the old layout"
    :refused(refusal) => refusal.text
    :lost(loss) => loss.text
    :merged => "different values merged"
    :repeated_key => "old key is repeated"
    :left_behind => "not carried over"
  }
}

pub fn Kind.effect(self) -> Effect {
  match self {
    :collision => :blocks_approval
    :unreadable | :refused(_) => :rejects
    :lost(_) | :merged | :left_behind => :loses
    :repeated_key => :warns
  }
}

// The records in which each change happened, in the order that the changes were first seen.
type Changes = Map<Change, List<Size>>

spec fn is_noted(changes: Changes, before: [u8], at: Int) -> Bool {
  any change, records in changes {
    change.before == before and any each in records { each == at }
  }
}

spec fn is_noted_as(by_kind: Map<Kind, Changes>, kind: Kind, before: [u8], at: Int) -> Bool {
  by_kind.get(kind) is some(changes) and is_noted(changes, before, at)
}

// Returns the problems, the worst first.
pub fn find(plan: Mapping, samples: [Text], trial: Trial) -> List<Problem> {
  claim problem_rules.lists_all(result, plan, samples, trial.outcomes)

  var found = List<Problem>()
  add_collisions(edit found, trial)
  add_repeated_keys(edit found, plan, trial.outcomes)
  add_unreadable(edit found, plan, samples, trial.outcomes)
  for index in 0..plan.new_fields.size {
    invariant every i in 0..index { problem_rules.lists_field(found, plan, i, trial.outcomes) }

    add_field_problems(edit found, plan, index, trial.outcomes)
  }

  for index in 0..plan.old_fields.size {
    invariant problem_rules.lists_repeats(found, plan, trial.outcomes)

    add_left_behind(edit found, plan, index, trial.outcomes)
  }

  spec unsorted = found
  found.sort_by(problem => Int(problem.kind.effect()))
  proof problem_rules.still_listed(unsorted, found, plan, samples, trial.outcomes)
  found
}

fn add(edit found: List<Problem>, subject: Subject, kind: Kind, take changes: Changes) {
  claim (old found).is_prefix_of(found)
  claim every before: Text {
    every at: Size {
      if is_noted(old changes, before, at) { lists(found, subject, kind, before, at) }
    }
  }

  if changes.is_empty() { return }
  var examples = changes.map((change, records) => Example { change, records })

  // Values that became the same are shown together.
  if kind is :merged { examples.sort_by(example => example.change.after else "") }
  record_count = examples.sum(example => example.records.size)
  found.push(Problem { subject, kind, examples, record_count })
}

fn key_text(key: Key) -> Text { key.join("|") }

fn add_collisions(edit found: List<Problem>, trial: Trial) {
  if trial.colliding_keys.is_empty() { return }
  var colliding = List<(Text, Change, Size)>()
  for at, each in trial.key_changes {
    key_change = each else continue
    seen = keys.as_seen(key_change.new_key)
    if trial.colliding_keys.has(seen) {
      change = Change { before: key_text(key_change.old_key), after: key_text(key_change.new_key) }
      colliding.push((key_text(seen), change, at))
    }
  }

  // Keys that look the same are shown together, each with its own invisible characters.
  colliding.sort_by(((seen, _, _)) => seen[..])
  var collisions = Changes()
  for (_, change, at) in take colliding { collisions.get_or_insert(change, []).push(at) }
  add(edit found, :key, :collision, collisions)
}

// This reads the old values, since a record whose new key is refused has no `key_change`.
fn add_repeated_keys(edit found: List<Problem>, plan: Mapping, outcomes: [Outcome]) {
  claim problem_rules.lists_repeats(found, plan, outcomes)

  if not plan.old_fields.any(field => field.is_key) { return }
  key_fields = keys.find_old_key_fields(plan)
  var uses = Changes()
  for at, outcome in outcomes {
    invariant every i in 0..at {
      if outcomes[i] is :read(record) {
        any change, records in uses {
          change.before == problem_rules.old_key_text(plan, record)
            and change.after is none
            and change.note == ""
            and any each in records { each == i }
        }
      }
    }

    :read(record) = outcome else continue
    old_key = keys.pick_old_key(key_fields, record.old_values)
    prove old_key == problem_rules.old_key_of(plan, record)
    uses.get_or_insert(Change { before: key_text(old_key) }, []).push(at)
  }

  uses.retain((_, records) => records.size > 1)
  add(edit found, :key, :repeated_key, uses)
}

pub fn explain(misfit: Misfit, plan: Mapping) -> Text {
  match misfit {
    :wrong_length(length) =>
      "has {length.with_noun("character", "characters")}, not {plan.old_length()}"
    :split_character(field) => "{field} ends inside a character"
  }
}

fn add_unreadable(edit found: List<Problem>, plan: Mapping, samples: [Text], outcomes: [Outcome]) {
  claim (old found).is_prefix_of(found)
  claim problem_rules.lists_unreadable(found, samples, outcomes)

  var changes = Changes()
  for at, outcome in outcomes {
    invariant every i in 0..at {
      if outcomes[i] is :unreadable(_) { i < samples.size and is_noted(changes, samples[i], i) }
    }

    :unreadable(misfit) = outcome else continue
    changes.get_or_insert(Change { before: samples[at], note: explain(misfit, plan) }, []).push(at)
  }

  add(edit found, :record, :unreadable, changes)
}

fn note(edit by_kind: Map<Kind, Changes>, kind: Kind, take change: Change, at: Size) {
  claim is_noted_as(by_kind, kind, old change.before, at)
  claim every other: Kind {
    every before: Text {
      every i: Size {
        if is_noted_as(old by_kind, other, before, i) { is_noted_as(by_kind, other, before, i) }
      }
    }
  }

  by_kind.get_or_insert(kind, Changes()).get_or_insert(change, []).push(at)
}

// Two blanks aren't counted as different values, and nor are two that differ only in the spaces
// around them.
fn gist_of(value: Str) -> Str? {
  if is_blank(value) { none } else { unicode.trim(value) }
}

// The pieces are compared one by one, since a value can have a | of its own.
fn reads_the_same(plan: Mapping, field: NewField, a: [Text], b: [Text]) -> Bool {
  field.pieces.all(piece => {
    :reads(reading) = piece else return true
    (mine, theirs) = (joining.text_read(plan, reading, a), joining.text_read(plan, reading, b))
    mine == theirs or gist_of(mine) == gist_of(theirs)
  })
}

fn add_field_problems(edit found: List<Problem>, plan: Mapping, index: Size, outcomes: [Outcome]) {
  claim (old found).is_prefix_of(found)
  claim problem_rules.lists_field(found, plan, index, outcomes)

  field = plan.new_fields[index]
  var by_kind = Map<Kind, Changes>(), first_records = Map<Str, [Text]>(), merged = Set<Str>()
  for at, outcome in outcomes {
    invariant are_noted(by_kind, outcomes, at, index, plan, field)
    invariant every i in 0..at {
      if new_text(outcomes[i], index) is some(text) {
        first_records.get(text) is some(first)
          and outcomes[i] is :read(record)
          and (merged.has(text) or reads_the_same(plan, field, first, record.old_values))
      }
    }

    :read(record) = outcome else continue
    match record.cells[index] {
      :refused(refused) => {
        before = joining.old_value(plan, field, record.old_values)
        change = Change { before, note: refused.note(before, field.room) }
        note(edit by_kind, :refused(refused.reason), change, at)
      }
      :filled(value) => {
        for done, loss in value.losses {
          invariant are_noted(by_kind, outcomes, at, index, plan, field)
          invariant every i in 0..done {
            is_noted_as(by_kind, :lost(value.losses[i]), old_text(outcome, plan, field), at)
          }

          before = joining.old_value(plan, field, record.old_values)
          note(edit by_kind, :lost(loss), Change { before, after: value.text }, at)
        }

        first = first_records.get_or_insert(value.text, record.old_values)
        if not reads_the_same(plan, field, first, record.old_values) { merged.add(value.text) }
      }
    }
  }

  if merged.is_empty() { return add_each(edit found, :new_field(field.name), by_kind) }
  for at, outcome in outcomes {
    invariant are_noted(by_kind, outcomes, outcomes.size, index, plan, field)
    invariant every i in 0..at {
      if new_text(outcomes[i], index) is some(text) and merged.has(text) {
        is_noted_as(by_kind, :merged, old_text(outcomes[i], plan, field), i)
      }
    }

    if outcome is :read(record)
        and record.cells[index] is :filled(value)
        and merged.has(value.text) {
      before = joining.old_value(plan, field, record.old_values)
      note(edit by_kind, :merged, Change { before, after: value.text }, at)
    }
  }

  add_each(edit found, :new_field(field.name), by_kind)
}

spec fn are_noted(
  by_kind: Map<Kind, Changes>,
  outcomes: [Outcome],
  count: Int,
  index: Int,
  plan: Mapping,
  field: NewField,
) -> Bool {
  every at, outcome in outcomes {
    every kind: Kind {
      if at < count and befell(kind, outcome, index) {
        is_noted_as(by_kind, kind, old_text(outcome, plan, field), at)
      }
    }
  }
}

fn add_each(edit found: List<Problem>, subject: Subject, take by_kind: Map<Kind, Changes>) {
  claim (old found).is_prefix_of(found)
  claim every kind: Kind {
    every before: Text {
      every at: Size {
        if is_noted_as(old by_kind, kind, before, at) { lists(found, subject, kind, before, at) }
      }
    }
  }

  for kind, changes in take by_kind { add(edit found, subject, kind, changes) }
}

fn add_left_behind(edit found: List<Problem>, plan: Mapping, index: Size, outcomes: [Outcome]) {
  claim (old found).is_prefix_of(found)
  claim problem_rules.lists_left_behind(found, plan, index, outcomes)

  field = plan.old_fields[index]
  parts = plan.unread_parts(field)
  for at, part in parts {
    invariant every i in 0..at {
      problem_rules.lists_part(found, field, parts[i], index, outcomes)
    }

    add(edit found, subject_of(field, part), :left_behind, texts_in(part, index, outcomes))
  }
}

// A part that's the whole field goes by the field's name alone.
pub fn subject_of(field: OldField, part: Part) -> Subject {
  claim if part == Part { first: 1, last: field.width } {
    result == :old_field(field.name)
  } else {
    result == :old_part(field.name, part)
  }

  is_whole = part.first == 1 and part.last == field.width
  if is_whole { :old_field(field.name) } else { :old_part(field.name, part) }
}

// What this part of the old field at `index` holds, where it isn't blank.
fn texts_in(part: Part, index: Size, outcomes: [Outcome]) -> Changes {
  claim every at, outcome in outcomes {
    if problem_rules.seen_in(outcome, index, part) is some(text) { is_noted(result, text, at) }
  }

  var changes = Changes()
  for at, outcome in outcomes {
    invariant every i in 0..at {
      if problem_rules.seen_in(outcomes[i], index, part) is some(text) {
        is_noted(changes, text, i)
      }
    }

    :read(record) = outcome else continue
    text = part.text_in(record.old_values[index])
    if not is_blank(text) {
      changes.get_or_insert(Change { before: without_padding(text) }, []).push(at)
    }
  }

  changes
}
