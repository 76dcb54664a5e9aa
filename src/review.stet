// A mapping together with what it does to the samples, its approval and what's hidden. A Review's
// mapping never changes: an edit makes a new Review, which runs the samples again and isn't
// approved.
import codec
import json
import sha256
import ./hiding { Hiding }
import ./keys
import ./mapping { Mapping, Name, SavedMapping }
import ./piece_rules { is_saved_as }
import ./pieces { Reading }
import ./problem_rules
import ./problems { Problem }
import ./records { Outcome }
import ./search/all_problems
import ./tallies { Tally }
import ./trial { Trial }

// The fingerprint says which mapping, samples and results were approved, since files can be edited
// by hand, and another version of the program may make something else of them.
pub data Approval { by: Name, at: Moment, fingerprint: Text }

// What an analyst has decided. Everything else in a Review can be worked out again from this.
pub data Document { mapping: Mapping, approval: Approval? = none, hidings: List<Hiding> = [] }

pub table Blocker   | text: Str {
  collision         | "different keys become equal"
  no_keys           | "both layouts need a key"
  no_source         | "a new field has no source"
  nothing_converted | "no sample record converts"
}

// The large parts are Frozen, since the interface copies its state at each key.
pub type Review {
  pub readonly mapping: Mapping,
  pub readonly samples: Frozen<List<Text>>,
  pub readonly trial: Frozen<Trial>,
  pub readonly problems: Frozen<List<Problem>>,
  // For each new field. They're kept because counting reads the examples.
  pub readonly tallies: List<Tally>,
  pub readonly approval: Approval? = none,
  // A hiding stays while its problem is different or gone, since that may come back as it was.
  pub readonly hidings: List<Hiding> = [],
  // For each problem, whether it's hidden. It's kept because finding it reads the examples.
  pub readonly is_hidden: List<Bool>,
}
  // The trial is of this mapping, on these samples.
  claim @trial.outcomes.size == @samples.size
  claim every i in 0..@samples.size { @trial.outcomes[i] == records.convert(@mapping, @samples[i]) }
  // Every sample's keys are compared, whether or not it fits the old layout.
  claim @trial.key_changes.size == @samples.size
  claim every i in 0..@samples.size {
    if records.read_at_usual_positions(@mapping, @samples[i]) returns record {
      @trial.key_changes[i] == record.key_change
    }
  }
  // No problem of theirs is left out.
  claim problem_rules.lists_all(@problems.value, @mapping, @samples.value, @trial.outcomes)
  // An approved mapping never makes two different keys equal.
  claim @approval is none or not keys.has_collision(@trial.key_changes)
  // Its keys were really tried.
  claim @approval is none or (@mapping.has_keys() and @trial.converted > 0)
  claim @approval is none or every field in @mapping.new_fields {
    field.pieces.size > 0
      and every piece in field.pieces { piece is not :reads(Reading { old_field: none, .. }) }
  }
  // An approval has the fingerprint of this mapping and these samples.
  claim if @approval is some(given) {
    given.fingerprint == fingerprint_of(@mapping, @samples.value, @trial.outcomes)
  }
  // It's also for what this program makes of them, whichever program it was given in.
  claim if @approval is some(given) {
    is_digest_of(given.fingerprint, @mapping, @samples.value, @trial.outcomes)
  }
  // What's hidden is worked out for these problems, and never for earlier ones.
  claim @is_hidden.size == @problems.size
  claim every i in 0..@problems.size { @is_hidden[i] == hiding.is_hidden(@problems[i], @hidings) }
  claim every method {
    identical(@mapping, old @mapping) and @samples == old @samples
  }

// What was hashed has the whole mapping, every sample and every outcome, since all three can be
// read back from it.
spec fn is_digest_of(
  digest: Text,
  plan: Mapping,
  samples: List<Text>,
  outcomes: List<Outcome>,
) -> Bool {
  any plan_json: Text {
    any samples_json: Text {
      any outcomes_json: Text {
        (any saved: SavedMapping { is_saved_as(plan, saved) and json.spells(plan_json, saved) })
          and json.spells(samples_json, samples)
          and json.spells(outcomes_json, outcomes)
          and digest == codec.hex(sha256.sha256_of(plan_json + samples_json + outcomes_json))
      }
    }
  }
}

pub fn Review.new(take plan: Mapping, take samples: Frozen<List<Text>>) -> Review {
  claim identical(result.mapping, plan) and result.samples == samples and result.approval is none
  claim result.hidings.is_empty()

  trial = Trial(plan, samples.value)
  found = all_problems.find(plan, samples.value, trial)
  tallies = plan.new_fields.map(field => Tally.of(field, found, samples.size))
  is_hidden = List.filled(found.size, false)
  Review {
    mapping: plan,
    samples,
    trial: Frozen.of(trial),
    problems: Frozen.of(found),
    tallies,
    is_hidden,
  }
}

pub fn Review.open(document: Document, take samples: Frozen<List<Text>>) -> Review {
  claim identical(result.mapping, document.mapping) and result.samples == samples
  claim result.hidings == document.hidings

  // A saved approval is taken up just if it has the right fingerprint, and nothing blocks it.
  claim if document.approval is some(saved)
      and saved.fingerprint
        == fingerprint_of(document.mapping, samples.value, result.trial.outcomes)
      and result.blocker() is none {
    result.approval == saved
  } else {
    result.approval is none
  }

  var review = Review(document.mapping, samples)
  review.set_hidings(document.hidings)
  if document.approval is some(approval) { review.restore(approval) }
  review
}

pub fn Review.document(self) -> Document {
  Document { mapping: @mapping, approval: @approval, hidings: @hidings }
}

// Hides the problem at this position, or brings it back if it's hidden.
pub fn Review.toggle_hidden(edit self, at: Size) {
  claim differs_only_in_hiding(self, old self)
  claim @is_hidden[at] != (old @is_hidden)[at]

  // A hiding is only ever made from the problem as it is now, and replaces that problem's earlier
  // one.
  claim every each in @hidings {
    if each.is_for(@problems[at]) {
      hiding.is_hiding_of(each, @problems[at])
    } else {
      (old @hidings).has(each)
    }
  }

  claim every each in old @hidings { each.is_for(@problems[at]) or @hidings.has(each) }

  problem = @problems[at]
  var hidings = @hidings.filter(each => not each.is_for(problem))
  if not @is_hidden[at] { hidings.push(Hiding.of(problem)) }
  @set_hidings(hidings)
}

pub fn Review.set_hidings(edit self, take hidings: List<Hiding>) {
  claim differs_only_in_hiding(self, old self) and @hidings == old hidings

  @is_hidden = @problems.map(problem => hiding.is_hidden(problem, hidings))
  @hidings = hidings
}

// Every result and every count comes from these.
pub spec fn differs_only_in_hiding(a: Review, b: Review) -> Bool {
  identical(a.mapping, b.mapping)
    and a.samples == b.samples
    and identical(a.trial, b.trial)
    and identical(a.problems, b.problems)
    and a.tallies == b.tallies
    and a.approval == b.approval
}

pub fn Review.hidden_count(self, is_counted: fn(Problem) -> Bool) -> Int {
  var count = 0
  for at, problem in @problems.value {
    if @is_hidden[at] and is_counted(problem) { count += 1 }
  }

  count
}

// `shortened` counts values, and `colliding` counts different old keys.
pub data Counts { converted: Int, rejected: Int, shortened: Int, colliding: Int }

pub fn Review.counts(self) -> Counts {
  // These are the counts that the screen and the export show.
  claim result.converted == @trial.outcomes.count(outcome => outcome.is_converted())
  claim result.converted + result.rejected == @samples.size

  Counts {
    converted: @trial.converted,
    rejected: @trial.rejected,
    shortened: @problems.sum(each => if each.kind == :lost(:shortened) {
      each.record_count
    } else {
      0
    }),
    colliding: @problems.sum(each => if each.kind is :collision { each.examples.size } else { 0 }),
  }
}

// All but the first stop an approval whose keys were never really tried.
pub fn Review.blocker(self) -> Blocker? {
  claim (result == :collision) == keys.has_collision(@trial.key_changes)

  if not @trial.colliding_keys.is_empty() { return :collision }
  if not @mapping.has_keys() { return :no_keys }
  if @mapping.new_fields.any(field => not field.has_source()) { return :no_source }
  if @trial.converted == 0 { return :nothing_converted }
  none
}

pub fn Review.approve(edit self, by: Name, at: Moment) {
  claim fails == ((old self).blocker() is not none)
  claim if succeeds {
    @approval is some(given) and given.by == by and given.at == at
  }

  claim if fails { @approval == old @approval }

  if @blocker() is some(blocker) { fail blocker }
  @approval = Approval { by, at, fingerprint: @fingerprint() }
}

// Takes up an earlier approval, if it was for just this mapping, these samples and these results.
fn Review.restore(edit self, approval: Approval) {
  if @blocker() is none and approval.fingerprint == @fingerprint() { @approval = approval }
}

fn Review.fingerprint(self) -> Text { fingerprint_of(@mapping, @samples.value, @trial.outcomes) }

// Saved approvals hold one of these, so a change here would withdraw them all. Refusals and losses
// go in by the names of their cases, and not by their wording.
pub fn fingerprint_of(plan: Mapping, samples: List<Text>, outcomes: List<Outcome>) -> Text {
  claim is_digest_of(result, plan, samples, outcomes)

  codec.hex(sha256.sha256(json.encode(plan.saved()) + json.encode(samples) + json.encode(outcomes)))
}
