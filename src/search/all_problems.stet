// Finds every problem of a trial, with an example for each different value.
import ../mapping { Mapping }
import ../problem_rules
import ../problems { Problem }
import ../trial { Trial }
import ./field_problems { add_field_problems }
import ./key_problems { add_collisions, add_repeated_keys }
import ./layout_problems { add_left_behind, add_unreadable }

// Returns the problems, the worst first.
pub fn find(plan: Mapping, samples: [Text], trial: Trial) -> List<Problem> {
  claim problem_rules.lists_all(result, plan, samples, trial.outcomes)

  var found = List<Problem>()
  add_collisions(edit found, trial)
  add_repeated_keys(edit found, plan, trial.outcomes)
  add_unreadable(edit found, plan, samples, trial.outcomes)
  for index in 0..plan.new_fields.size {
    invariant every i in 0..index { problem_rules.lists_field(found, plan, i, trial.outcomes) }

    add_field_problems(edit found, plan, index, trial.outcomes)
  }

  for index in 0..plan.old_fields.size {
    invariant problem_rules.lists_repeats(found, plan, trial.outcomes)

    add_left_behind(edit found, plan, index, trial.outcomes)
  }

  spec unsorted = found
  found.sort_by(problem => Int(problem.kind.effect()))
  proof problem_rules.still_listed(unsorted, found, plan, samples, trial.outcomes)
  found
}
