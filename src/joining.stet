// Reads a new field's pieces from a record's old values, and joins them.
import ./character_rules { can_be_seen }
import ./characters { looks_blank }
import ./mapping { Mapping, NewField }
import ./piece_rules { is_joined, room_of }
import ./pieces { Piece, Reading }
import ./room { Room, without_padding }
import ./steps
import ./values { Loss, Refused, Value }

// Returns what one of this field's pieces adds to the joined value. Fails with a Refused.
pub fn run_piece(plan: Mapping, field: NewField, piece: Piece, old_values: [Text]) -> Value {
  claim if piece is :fixed(text) {
    succeeds and result.text == text and result.losses.is_empty()
  }

  // It's made by its own steps, to its own width, from its part of the old field that it names.
  claim every at, source in plan.old_fields {
    if piece is :reads(reading) and reading.old_field == source.name and at < old_values.size {
      (text, room) = (reading.text_in(old_values[at]), room_of(reading, source, field))
      if reading.part is some(part) and part.cuts_character(old_values[at]) {
        fails refused and refused.reason is :cuts_character
      } else if succeeds {
        steps.run_chain(reading.chain, text, room) returns made
          and result.losses == made.losses
          and result.text
            == if field.pieces.size == 1 {
              made.text
            } else if can_be_seen(made.text) {
              without_padding(made.text)
            } else {
              ""
            }
      } else {
        fails refused
          and steps.run_chain(reading.chain, text, room) fails first
          and first == refused
      }
    }
  }

  match piece {
    :fixed(text) => Value { text }
    :reads(reading) => {
      (text, room) = read_piece(plan, field, reading, old_values)
      made = steps.run_chain(reading.chain, text, room)
      if field.pieces.size == 1 { return made }
      Value { ..made, text: if looks_blank(made.text) { "" } else { without_padding(made.text) } }
    }
  }
}

// Returns the text that a piece's steps start from, and their room. Fails with a Refused.
fn read_piece(plan: Mapping, field: NewField, reading: Reading, old_values: [Text]) -> (Str, Room) {
  at = plan.source_index(reading) else fail Refused { reason: :no_source, at: "" }
  text = reading.text_in(old_values[at])
  if reading.part is some(part) and part.cuts_character(old_values[at]) {
    fail Refused { reason: :cuts_character, at: text }
  }

  (text, reading.room(plan.old_fields[at].width, field.room.unit))
}

// Returns what each piece gives. Fails with a Refused, for the first piece that's refused.
pub fn run_pieces(plan: Mapping, field: NewField, old_values: [Text]) -> List<Value> {
  claim if succeeds {
    result.size == field.pieces.size and every at, piece in field.pieces {
      run_piece(plan, field, piece, old_values) returns given and given == result[at]
    }
  }

  claim if fails refused {
    any at, piece in field.pieces {
      run_piece(plan, field, piece, old_values) fails first
        and first == refused
        and every i in 0..at {
          run_piece(plan, field, field.pieces[i], old_values) returns _
        }
    }
  }

  field.pieces.map(piece => run_piece(plan, field, piece, old_values))
}

// Returns the value that the field's own steps start from. Fails with a Refused.
pub fn join(plan: Mapping, field: NewField, old_values: [Text]) -> Value {
  claim if not field.has_source() { fails refused and refused.reason is :no_source }
  claim if succeeds {
    run_pieces(plan, field, old_values) returns given and is_joined(field.pieces, given, result)
  }

  claim if fails refused and field.has_source() {
    run_pieces(plan, field, old_values) fails first and first == refused
  }

  if not field.has_source() { fail Refused { reason: :no_source, at: "" } }
  join_values(field.pieces, run_pieces(plan, field, old_values))
}

fn join_values(pieces: [Piece], given: [Value]) -> Value {
  require pieces.size == given.size
  claim is_joined(pieces, given, result)

  var joined = Value { text: "" }, has_read = false, has_seen = false
  for at, value in given {
    invariant joined.text == given[..at].flat_map(each => each.text.bytes)
    invariant every loss: Loss {
      joined.losses.has(loss) == any i in 0..at { given[i].losses.has(loss) }
    }

    invariant has_read == any i in 0..at { pieces[i] is :reads(_) }
    invariant has_seen == any i in 0..at { pieces[i] is :reads(_) and given[i].text.size > 0 }

    joined.text.add(value.text)
    joined.add_losses(value.losses)
    if pieces[at] is :reads(_) {
      has_read = true
      if not value.text.is_empty() { has_seen = true }
    }
  }

  // Fixed text around nothing would be a value that nobody entered.
  if has_read and not has_seen { joined.text = "" }
  joined
}

// Returns the text and the room that `field.chain_of(piece)` works with. Fails with a Refused.
pub fn chain_input(
  plan: Mapping,
  field: NewField,
  piece: Size?,
  old_values: [Text],
) -> (Text, Room) {
  at = piece else return (join(plan, field, old_values).text, field.room)
  :reads(reading) = field.pieces[at] else panic("fixed text has no steps")
  (text, room) = read_piece(plan, field, reading, old_values)
  (text, room)
}

// Returns what the piece reads, without its padding. One that has no source reads as a blank.
pub fn text_read(plan: Mapping, reading: Reading, old_values: [Text]) -> Str {
  claim every at, source in plan.old_fields {
    if reading.old_field == source.name and at < old_values.size {
      result == without_padding(
        if reading.part is some(part) { part.text_in(old_values[at]) } else { old_values[at] }
      )
    }
  }

  claim if reading.old_field is none { result == "" }

  at = plan.source_index(reading) else return ""
  without_padding(reading.text_in(old_values[at]))
}

// What an example shows as the field's old value. Fixed text reads nothing, so it's left out.
pub fn old_value(plan: Mapping, field: NewField, old_values: [Text]) -> Text {
  claim if field.pieces is [:reads(lone)] { result == text_read(plan, lone, old_values) }

  if field.pieces is [:reads(lone)] { return text_read(plan, lone, old_values) }
  field.pieces
    .filter_map(piece => {
      :reads(reading) = piece else return none
      text_read(plan, reading, old_values)
    })
    .join("|")
}
