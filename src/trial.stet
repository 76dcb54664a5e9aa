// One run of a mapping over all of the sample records.
import ./keys { Key, KeyChange }
import ./mapping { Mapping }
import ./records { Outcome }

pub type Trial {
  pub readonly outcomes: List<Outcome>,
  pub readonly converted: Size,
  pub readonly rejected: Size,
  // For each record, its keys, whether or not it fits the old layout.
  pub readonly key_changes: List<KeyChange?>,
  pub readonly colliding_keys: Set<Key>,
}
  claim @converted == @outcomes.count(outcome => outcome.is_converted())
  claim @converted + @rejected == @outcomes.size
  claim @colliding_keys.is_empty() == not keys.has_collision(@key_changes)

pub fn Trial.new(mapping: Mapping, samples: [Text]) -> Trial {
  // Every sample record is counted once, by its own outcome.
  claim result.converted + result.rejected == samples.size
  claim every i in 0..samples.size { result.outcomes[i] == records.convert(mapping, samples[i]) }
  claim result.key_changes.size == samples.size
  claim every i in 0..samples.size {
    if records.read_at_usual_positions(mapping, samples[i]) returns record {
      result.key_changes[i] == record.key_change
    }
  }

  outcomes = samples.map(line => records.convert(mapping, line))
  converted = outcomes.count(outcome => outcome.is_converted())
  rejected = outcomes.count(outcome => not outcome.is_converted())
  key_changes =
    List.filled_by(samples.size, at => { keys.of_line(mapping, samples[at], outcomes[at]) })

  colliding_keys = keys.colliding_keys(key_changes)
  Trial { outcomes, converted, rejected, key_changes, colliding_keys }
}
