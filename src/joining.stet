// Reads a new field's pieces from a record's old values, and joins them.
import ./mapping { Mapping, NewField }
import ./pieces { Piece, Reading }
import ./room { Room, is_blank, without_padding }
import ./steps
import ./values { Refused, Value }

// Returns what one of this field's pieces adds to the joined value. Fails with a Refused.
pub fn run_piece(plan: Mapping, field: NewField, piece: Piece, old_values: [Text]) -> Value {
  match piece {
    :fixed(text) => Value { text }
    :reads(reading) => {
      (text, room) = read_piece(plan, field, reading, old_values)
      made = steps.run_chain(reading.chain, text, room)
      if field.pieces.size == 1 { return made }
      Value { ..made, text: if is_blank(made.text) { "" } else { without_padding(made.text) } }
    }
  }
}

// Returns the text that a piece's steps start from, and their room. Fails with a Refused.
fn read_piece(plan: Mapping, field: NewField, reading: Reading, old_values: [Text]) -> (Str, Room) {
  at = plan.source_index(reading) else fail Refused { reason: :no_source, at: "" }
  text = reading.text_in(old_values[at])
  if reading.part is some(part) and part.cuts_character(old_values[at]) {
    fail Refused { reason: :cuts_character, at: text }
  }

  (text, reading.room(plan.old_fields[at].width, field.room.unit))
}

// Returns the value that the field's own steps start from. Fails with a Refused.
pub fn join(plan: Mapping, field: NewField, old_values: [Text]) -> Value {
  if not field.has_source() { fail Refused { reason: :no_source, at: "" } }
  if field.pieces is [lone] { return run_piece(plan, field, lone, old_values) }

  var joined = Value { text: "" }, has_read = false, has_seen = false
  for piece in field.pieces {
    given = run_piece(plan, field, piece, old_values)
    joined.text.add(given.text)
    for loss in given.losses { joined.losses.push_unique(loss) }
    if piece is :reads(_) {
      has_read = true
      if not given.text.is_empty() { has_seen = true }
    }
  }

  // Fixed text around nothing would be a value that nobody entered.
  if has_read and not has_seen { joined.text = "" }
  joined
}

// Returns the text and the room that `field.chain_of(piece)` works with. Fails with a Refused.
pub fn chain_input(
  plan: Mapping,
  field: NewField,
  piece: Size?,
  old_values: [Text],
) -> (Text, Room) {
  at = piece else return (join(plan, field, old_values).text, field.room)
  :reads(reading) = field.pieces[at] else panic("fixed text has no steps")
  (text, room) = read_piece(plan, field, reading, old_values)
  (text, room)
}

// Returns what the piece reads, without its padding. One that has no source reads as a blank.
pub fn text_read(plan: Mapping, reading: Reading, old_values: [Text]) -> Str {
  at = plan.source_index(reading) else return ""
  without_padding(reading.text_in(old_values[at]))
}

// What an example shows as the field's old value. Fixed text reads nothing, so it's left out.
pub fn old_value(plan: Mapping, field: NewField, old_values: [Text]) -> Text {
  if field.pieces is [:reads(lone)] { return text_read(plan, lone, old_values) }
  field.pieces
    .filter_map(piece => {
      :reads(reading) = piece else return none
      text_read(plan, reading, old_values)
    })
    .join("|")
}
