// Says what a trial refused, cut off, merged or lost, with an example for each different value.
import unicode
import ./mapping { Mapping }
import ./records { Cell, Key, Misfit, Outcome }
import ./room { is_blank, without_padding }
import ./trial { Trial }
import ./values { Loss, Refusal }

pub type Subject = key | record | new_field(Text) | old_field(Text)

pub type Kind =
  | collision
  | unreadable
  | refused(Refusal)
  | lost(Loss)
  | merged
  | repeated_key
  | left_behind

// The worst comes first.
pub table Effect  | text: Str {
  blocks_approval | "blocks approval"
  rejects         | "rejects the record"
  loses           | "loses detail"
  warns           | "needs a look"
}

// What happened to an old value: it became another, or else `note` says why it didn't.
pub data Change { before: Text, after: Text? = none, note: Text = "" }

// `records` has the position of each record in which this happened.
pub data Example { change: Change, records: List<Size> }

pub data Problem { subject: Subject, kind: Kind, examples: List<Example>, record_count: Int }
  where not examples.is_empty()

pub fn Subject.label(self) -> Text {
  match self {
    :key => "(key)"
    :record => "(record)"
    :new_field(name) | :old_field(name) => name
  }
}

pub fn Kind.label(self) -> Str {
  match self {
    :collision => "different keys become equal"
    :unreadable => "doesn't fit the old layout"
    :refused(refusal) => refusal.text
    :lost(loss) => loss.text
    :merged => "different values merged"
    :repeated_key => "old key is repeated"
    :left_behind => "not carried over"
  }
}

pub fn Kind.effect(self) -> Effect {
  match self {
    :collision => :blocks_approval
    :unreadable | :refused(_) => :rejects
    :lost(_) | :merged | :left_behind => :loses
    :repeated_key => :warns
  }
}

// The records in which each change happened, in the order that the changes were first seen.
type Changes = Map<Change, List<Size>>

// Returns the problems, the worst first.
pub fn find(plan: Mapping, samples: [Text], trial: Trial) -> List<Problem> {
  var found = List<Problem>()
  add_key_problems(edit found, trial)
  add_unreadable(edit found, plan, samples, trial.outcomes)
  for index in 0..plan.new_fields.size {
    add_field_problems(edit found, plan, index, trial.outcomes)
  }

  for index in 0..plan.old_fields.size { add_left_behind(edit found, plan, index, trial.outcomes) }
  found.sort_by(problem => Int(problem.kind.effect()))
  found
}

fn add(edit found: List<Problem>, subject: Subject, kind: Kind, take changes: Changes) {
  if changes.is_empty() { return }
  var examples = changes.map((change, records) => Example { change, records })

  // Values that became the same are shown together.
  if kind is :collision | :merged { examples.sort_by(example => example.change.after else "") }
  record_count = examples.sum(example => example.records.size)
  found.push(Problem { subject, kind, examples, record_count })
}

fn key_text(key: Key) -> Text { key.join("|") }

fn add_key_problems(edit found: List<Problem>, trial: Trial) {
  var collisions = Changes(), uses = Map<Key, List<Size>>()
  for at, outcome in trial.outcomes {
    keys = outcome.key_change() else continue
    uses.get_or_insert(keys.old_key, []).push(at)
    if trial.colliding_keys.has(keys.new_key) {
      change = Change { before: key_text(keys.old_key), after: key_text(keys.new_key) }
      collisions.get_or_insert(change, []).push(at)
    }
  }

  var repeats = Changes()
  for old_key, positions in uses {
    if positions.size > 1 { repeats[Change { before: key_text(old_key) }] = positions }
  }

  add(edit found, :key, :collision, collisions)
  add(edit found, :key, :repeated_key, repeats)
}

pub fn explain(misfit: Misfit, plan: Mapping) -> Text {
  match misfit {
    :wrong_length(length) =>
      "has {length.with_noun("character", "characters")}, not {plan.old_length()}"
    :split_character(field) => "{field} ends inside a character"
  }
}

fn add_unreadable(edit found: List<Problem>, plan: Mapping, samples: [Text], outcomes: [Outcome]) {
  var changes = Changes()
  for at, outcome in outcomes {
    :unreadable(misfit) = outcome else continue
    changes.get_or_insert(Change { before: samples[at], note: explain(misfit, plan) }, []).push(at)
  }

  add(edit found, :record, :unreadable, changes)
}

fn add_field_problems(edit found: List<Problem>, plan: Mapping, index: Size, outcomes: [Outcome]) {
  field = plan.new_fields[index]
  source = plan.source_index(field)
  var by_kind = Map<Kind, Changes>(), first_sources = Map<Str, Str>(), merged = Set<Str>()
  for at, outcome in outcomes {
    :read(record) = outcome else continue
    before = without_padding(record.old_value(source))
    match record.cells[index] {
      :refused(refused) => {
        change = Change { before, note: refused.note(before, field.room) }
        by_kind
          .get_or_insert(:refused(refused.reason), Changes())
          .get_or_insert(change, [])
          .push(at)
      }
      :filled(value) => {
        for loss in value.losses {
          change = Change { before, after: value.text }
          by_kind.get_or_insert(:lost(loss), Changes()).get_or_insert(change, []).push(at)
        }

        // Values that differ only in the spaces around them aren't counted as different.
        trimmed = unicode.trim(before)
        if first_sources.get_or_insert(value.text, trimmed) != trimmed { merged.add(value.text) }
      }
    }
  }

  for at, outcome in outcomes {
    if outcome is :read(record)
        and record.cells[index] is :filled(value)
        and merged.has(value.text) {
      change = Change { before: without_padding(record.old_value(source)), after: value.text }
      by_kind.get_or_insert(:merged, Changes()).get_or_insert(change, []).push(at)
    }
  }

  for kind, changes in take by_kind { add(edit found, :new_field(field.name), kind, changes) }
}

fn add_left_behind(edit found: List<Problem>, plan: Mapping, index: Size, outcomes: [Outcome]) {
  name = plan.old_fields[index].name
  if plan.new_fields.any(field => field.source == name) { return }
  var changes = Changes()
  for at, outcome in outcomes {
    if outcome is :read(record) and not is_blank(record.old_values[index]) {
      changes.get_or_insert(Change { before: without_padding(record.old_values[index]) }, [])
        .push(at)
    }
  }

  add(edit found, :old_field(name), :left_behind, changes)
}
