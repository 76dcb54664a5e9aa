// What a trial can refuse, cut off, merge or lose. The code in search/ finds these.
part problem_wording

import json { Json }
import ./mapping { Mapping, OldField }
import ./pieces { Part }
import ./records { Misfit }
import ./values { Loss, Refusal }

pub type Subject = key | record | new_field(Text) | old_field(Text) | old_part(Text, Part)

pub type Kind =
  | collision
  | unreadable
  | refused(Refusal)
  | lost(Loss)
  | merged
  | repeated_key
  | left_behind

// The worst comes first.
pub table Effect  | text: Str {
  blocks_approval | "blocks approval"
  rejects         | "rejects the record"
  loses           | "loses detail"
  warns           | "needs a look"
}

// What happened to an old value: it became another, or else `note` says why it didn't.
pub data Change is Json { before: Text, after: Text? = none, note: Text = "" }

// `records` has the position of each record in which this happened.
pub data Example { change: Change, records: List<Size> }

pub data Problem { subject: Subject, kind: Kind, examples: List<Example>, record_count: Int }
  where not examples.is_empty()

pub fn Kind.effect(self) -> Effect {
  match self {
    :collision => :blocks_approval
    :unreadable | :refused(_) => :rejects
    :lost(_) | :merged | :left_behind => :loses
    :repeated_key => :warns
  }
}

// A part that's the whole field goes by the field's name alone.
pub fn subject_of(field: OldField, part: Part) -> Subject {
  claim if part == Part { first: 1, last: field.width } {
    result == :old_field(field.name)
  } else {
    result == :old_part(field.name, part)
  }

  is_whole = part.first == 1 and part.last == field.width
  if is_whole { :old_field(field.name) } else { :old_part(field.name, part) }
}
