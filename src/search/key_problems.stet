// Lists different keys that became equal, and old keys that are repeated.
import ../keys { Key }
import ../mapping { Mapping }
import ../problem_rules
import ../problems { Change, Problem }
import ../records { Outcome }
import ../trial { Trial }
import ./findings { Changes, add_problem, note_change }

fn key_text(key: Key) -> Text { key.join("|") }

pub fn add_collisions(edit found: List<Problem>, trial: Trial) {
  if trial.colliding_keys.is_empty() { return }
  var colliding = List<(Text, Change, Size)>()
  for at, each in trial.key_changes {
    key_change = each else continue
    seen = keys.as_seen(key_change.new_key)
    if trial.colliding_keys.has(seen) {
      change = Change { before: key_text(key_change.old_key), after: key_text(key_change.new_key) }
      colliding.push((key_text(seen), change, at))
    }
  }

  // Keys that look the same are shown together, each with its own invisible characters.
  colliding.sort_by(((seen, _, _)) => seen[..])
  var collisions = Changes()
  for (_, change, at) in take colliding { note_change(edit collisions, change, at) }
  add_problem(edit found, :key, :collision, collisions)
}

// This reads the old values, since a record whose new key is refused has no `key_change`.
pub fn add_repeated_keys(edit found: List<Problem>, plan: Mapping, outcomes: [Outcome]) {
  claim problem_rules.lists_repeats(found, plan, outcomes)

  if not plan.old_fields.any(field => field.is_key) { return }
  key_fields = keys.find_old_key_fields(plan)
  var uses = Changes()
  for at, outcome in outcomes {
    invariant every i in 0..at {
      if outcomes[i] is :read(record) {
        any change, records in uses {
          change.before == problem_rules.old_key_text(plan, record)
            and change.after is none
            and change.note == ""
            and any each in records { each == i }
        }
      }
    }

    :read(record) = outcome else continue
    old_key = keys.pick_old_key(key_fields, record.old_values)
    prove old_key == problem_rules.old_key_of(plan, record)
    note_change(edit uses, Change { before: key_text(old_key) }, at)
  }

  uses.retain((_, records) => records.size > 1)
  add_problem(edit found, :key, :repeated_key, uses)
}
