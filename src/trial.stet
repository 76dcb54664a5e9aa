// One run of a mapping over all of the sample records.
import ./key_rules
import ./keys
import ./mapping { Mapping }
import ./records { Key, Outcome }

pub type Trial {
  pub readonly outcomes: List<Outcome>,
  pub readonly converted: Size,
  pub readonly rejected: Size,
  // For each new field, how many records lose anything in it.
  pub readonly losing: List<Int>,
  pub readonly colliding_keys: Set<Key>,
}
  claim @converted == @outcomes.count(outcome => outcome.is_converted())
  claim @converted + @rejected == @outcomes.size
  claim @colliding_keys.is_empty() == not keys.has_collision(@outcomes)

pub fn Trial.new(mapping: Mapping, samples: [Text]) -> Trial {
  // Every sample record is counted once, by its own outcome.
  claim result.converted + result.rejected == samples.size
  claim every i in 0..samples.size { result.outcomes[i] == records.convert(mapping, samples[i]) }
  claim every outcome in result.outcomes { key_rules.has_right_keys(mapping, outcome) }

  outcomes = samples.map(line => records.convert(mapping, line))
  converted = outcomes.count(outcome => outcome.is_converted())
  rejected = outcomes.count(outcome => not outcome.is_converted())
  losing = List.filled_by(mapping.new_fields.size, field => {
    outcomes.count(outcome => outcome.has_loss(field))
  })

  colliding_keys = keys.colliding_keys(outcomes)
  Trial { outcomes, converted, rejected, losing, colliding_keys }
}
