// Lists what one new field refuses, loses and merges.
import unicode
import ../characters { looks_blank }
import ../joining
import ../mapping { Mapping, NewField }
import ../problem_rules { are_merged, befell, new_text, old_text }
import ../problems { Change, Kind, Problem, Subject }
import ../records { Outcome }
import ./findings { Changes, add_problem, is_noted, note_change }

pub fn add_field_problems(
  edit found: List<Problem>,
  plan: Mapping,
  index: Size,
  outcomes: [Outcome],
) {
  claim (old found).is_prefix_of(found)
  claim problem_rules.lists_field(found, plan, index, outcomes)

  subject: Subject = :new_field(plan.new_fields[index].name)
  by_kind = find_refusals_and_losses(plan, index, outcomes)
  for kind, changes in take by_kind { add_problem(edit found, subject, kind, changes) }
  add_problem(edit found, subject, :merged, find_merges(plan, index, outcomes))
}

fn find_refusals_and_losses(plan: Mapping, index: Size, outcomes: [Outcome]) -> Map<Kind, Changes> {
  claim are_noted(result, outcomes, outcomes.size, index, plan, plan.new_fields[index])

  field = plan.new_fields[index]
  var by_kind = Map<Kind, Changes>()
  for at, outcome in outcomes {
    // Every refusal and loss of the records before this one has been noted.
    invariant are_noted(by_kind, outcomes, at, index, plan, field)

    :read(record) = outcome else continue
    match record.cells[index] {
      :refused(refused) => {
        before = joining.old_value(plan, field, record.old_values)
        change = Change { before, note: refused.note(before, field.room) }
        note_change_of_kind(edit by_kind, :refused(refused.reason), change, at)
      }
      :filled(value) => for done, loss in value.losses {
        invariant are_noted(by_kind, outcomes, at, index, plan, field)
        invariant every i in 0..done {
          is_noted_as(by_kind, :lost(value.losses[i]), old_text(outcome, plan, field), at)
        }

        before = joining.old_value(plan, field, record.old_values)
        note_change_of_kind(edit by_kind, :lost(loss), Change { before, after: value.text }, at)
      }
    }
  }

  by_kind
}

fn note_change_of_kind(
  edit by_kind: Map<Kind, Changes>,
  kind: Kind,
  take change: Change,
  at: Size,
) {
  claim is_noted_as(by_kind, kind, old change.before, at)
  claim every other: Kind {
    every before: Text {
      every i: Size {
        if is_noted_as(old by_kind, other, before, i) { is_noted_as(by_kind, other, before, i) }
      }
    }
  }

  note_change(edit by_kind.get_or_insert(kind, Changes()), change, at)
}

spec fn is_noted_as(by_kind: Map<Kind, Changes>, kind: Kind, before: [u8], at: Int) -> Bool {
  by_kind.get(kind) is some(changes) and is_noted(changes, before, at)
}

spec fn are_noted(
  by_kind: Map<Kind, Changes>,
  outcomes: [Outcome],
  count: Int,
  index: Int,
  plan: Mapping,
  field: NewField,
) -> Bool {
  every at, outcome in outcomes {
    every kind: Kind {
      if at < count and befell(kind, outcome, index) {
        is_noted_as(by_kind, kind, old_text(outcome, plan, field), at)
      }
    }
  }
}

// A record is listed even if it came before the one that showed its result to be merged.
fn find_merges(plan: Mapping, index: Size, outcomes: [Outcome]) -> Changes {
  claim every at, outcome in outcomes {
    if any other in outcomes {
      are_merged(outcome, other, index, plan, plan.new_fields[index])
    } {
      is_noted(result, old_text(outcome, plan, plan.new_fields[index]), at)
    }
  }

  field = plan.new_fields[index]
  merged = find_merged_results(plan, index, outcomes)
  var changes = Changes()
  if merged.is_empty() { return changes }
  for at, outcome in outcomes {
    invariant every i in 0..at {
      if new_text(outcomes[i], index) is some(text) and merged.has(text) {
        is_noted(changes, old_text(outcomes[i], plan, field), i)
      }
    }

    if outcome is :read(record)
        and record.cells[index] is :filled(value)
        and merged.has(value.text) {
      before = joining.old_value(plan, field, record.old_values)
      note_change(edit changes, Change { before, after: value.text }, at)
    }
  }

  changes
}

// Returns each new value that was made from different old ones.
fn find_merged_results(plan: Mapping, index: Size, outcomes: [Outcome]) -> Set<Str> {
  claim every outcome in outcomes {
    if any other in outcomes {
      are_merged(outcome, other, index, plan, plan.new_fields[index])
    } {
      new_text(outcome, index) is some(text) and result.has(text)
    }
  }

  field = plan.new_fields[index]
  var first_records = Map<Str, [Text]>(), merged = Set<Str>()
  for at, outcome in outcomes {
    invariant every i in 0..at {
      if new_text(outcomes[i], index) is some(text) {
        first_records.get(text) is some(first)
          and outcomes[i] is :read(record)
          and (merged.has(text) or reads_the_same(plan, field, first, record.old_values))
      }
    }

    :read(record) = outcome else continue
    :filled(value) = record.cells[index] else continue
    first = first_records.get_or_insert(value.text, record.old_values)
    if not reads_the_same(plan, field, first, record.old_values) { merged.add(value.text) }
  }

  merged
}

// The pieces are compared one by one, since a value can have a | of its own.
fn reads_the_same(plan: Mapping, field: NewField, a: [Text], b: [Text]) -> Bool {
  field.pieces.all(piece => {
    :reads(reading) = piece else return true
    source = plan.source_index(reading) else return true

    // Most are equal as they stand, which saves taking their padding off.
    if a[source] == b[source] { return true }
    (mine, theirs) = (joining.text_read(plan, reading, a), joining.text_read(plan, reading, b))
    mine == theirs or gist_of(mine) == gist_of(theirs)
  })
}

// Two blanks aren't counted as different values, and nor are two that differ only in the spaces
// around them.
fn gist_of(value: Str) -> Str? {
  if looks_blank(value) { none } else { unicode.trim(value) }
}
