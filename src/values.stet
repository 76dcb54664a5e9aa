// What can happen to one value on its way to a new field.
import ./room { Room, without_padding }

// Why a value can't go into a new field.
pub table Refusal | text: Str {
  no_source       | "no source"
  blank           | "blank"
  too_long        | "too long"
  bad_date        | "not a date"
  bad_amount      | "not an amount"
  unknown_code    | "unknown code"
  cuts_character  | "cuts a character"
}

// What a value can lose, and still be accepted.
pub table Loss    | text: Str {
  shortened       | "shortened"
  accents_removed | "accents removed"
  decimals_cut    | "decimals cut off"
  zeros_misplaced | "zeros before a space or sign"
  defaulted       | "given the default"
}

pub data Value { text: Text, losses: List<Loss> = [] }

// Each kind is there once.
pub fn Value.add_losses(edit self, more: [Loss]) {
  claim @text == old @text
  claim every loss: Loss {
    @losses.has(loss) == ((old @losses).has(loss) or more.has(loss))
  }

  for loss in more { @losses.push_unique(loss) }
}

// `at` is the value as it was when it was refused.
pub data Refused { reason: Refusal, at: Text }

// Says what the reason and the old value leave out.
pub fn Refused.note(self, old_value: Str, room: Room) -> Text {
  if @reason is :too_long { return "needs {room.measure(@at)} {room.unit.name}" }
  if without_padding(@at) == without_padding(old_value) { "" } else { "by then \"{@at}\"" }
}
