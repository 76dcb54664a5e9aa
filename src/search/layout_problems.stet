// Lists the lines that don't fit the old layout, and the parts of it that no new field reads.
import ../characters { looks_blank }
import ../mapping { Mapping }
import ../pieces { Part }
import ../problem_rules
import ../problems { Change, Problem, explain, subject_of }
import ../records { Outcome }
import ../room { without_padding }
import ./findings { Changes, add_problem, is_noted, note_change }

pub fn add_unreadable(
  edit found: List<Problem>,
  plan: Mapping,
  samples: [Text],
  outcomes: [Outcome],
) {
  claim (old found).is_prefix_of(found)
  claim problem_rules.lists_unreadable(found, samples, outcomes)

  var changes = Changes()
  for at, outcome in outcomes {
    invariant every i in 0..at {
      if outcomes[i] is :unreadable(_) { i < samples.size and is_noted(changes, samples[i], i) }
    }

    :unreadable(misfit) = outcome else continue
    note_change(edit changes, Change { before: samples[at], note: explain(misfit, plan) }, at)
  }

  add_problem(edit found, :record, :unreadable, changes)
}

pub fn add_left_behind(edit found: List<Problem>, plan: Mapping, index: Size, outcomes: [Outcome]) {
  claim (old found).is_prefix_of(found)
  claim problem_rules.lists_left_behind(found, plan, index, outcomes)

  field = plan.old_fields[index]
  parts = plan.unread_parts(field)
  for at, part in parts {
    invariant every i in 0..at {
      problem_rules.lists_part(found, field, parts[i], index, outcomes)
    }

    add_problem(edit found, subject_of(field, part), :left_behind, texts_in(part, index, outcomes))
  }
}

// What this part of the old field at `index` holds, where it isn't blank.
fn texts_in(part: Part, index: Size, outcomes: [Outcome]) -> Changes {
  claim every at, outcome in outcomes {
    if problem_rules.seen_in(outcome, index, part) is some(text) { is_noted(result, text, at) }
  }

  var changes = Changes()
  for at, outcome in outcomes {
    invariant every i in 0..at {
      if problem_rules.seen_in(outcomes[i], index, part) is some(text) {
        is_noted(changes, text, i)
      }
    }

    :read(record) = outcome else continue
    text = part.text_in(record.old_values[index])
    if not looks_blank(text) {
      note_change(edit changes, Change { before: without_padding(text) }, at)
    }
  }

  changes
}
