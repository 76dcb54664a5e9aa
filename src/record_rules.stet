// The rules on codes and shortening, for a whole record. Only proofs are here.
import ./character_rules { can_be_seen }
import ./joining
import ./mapping { Mapping, NewField }
import ./piece_rules { room_of }
import ./pieces { Piece }
import ./records { Cell, convert }
import ./room { Room, without_padding }
import ./steps { Step, text_after }
import ./values { Value }

// Returns the text that the field's own steps start from, whatever its source is. The program
// doesn't call `join` for a plain source, so the rules on one mustn't suppose that `join` returns.
fn source_text(mapping: Mapping, field: NewField, old_values: [Text]) -> Text {
  match mapping.old_fields.find_where(source => field.plain_source() == source.name) {
    some(at) => old_values[at]
    none => joining.join(mapping, field, old_values).text
  }
}

// So a rule that begins with `source_text` leaves out neither kind of source.
pub proof fn every_source_is_covered(mapping: Mapping, field: NewField, old_values: [Text]) {
  require old_values.size == mapping.old_fields.size
  claim every at, source in mapping.old_fields {
    if field.plain_source() == source.name {
      source_text(mapping, field, old_values) returns text and text == old_values[at]
    }
  }

  claim if joining.join(mapping, field, old_values) returns joined {
    source_text(mapping, field, old_values) returns text and text == joined.text
  }
}

// A record in which an unknown code reaches a field's table is rejected, unless that table has a
// default. Then the field is refused for some other reason, or says that it was given the default.
pub proof fn unknown_code(mapping: Mapping, line: Str, target: Size, at: Size) {
  claim if convert(mapping, line) is :read(record)
      and mapping.new_fields.get(target) is some(field)
      and source_text(mapping, field, record.old_values) returns text
      and is_unknown_at(field.chain, at, text, field.room)
      and record.cells[target] is :filled(value) {
    reports_default(field.chain, at, value)
  }

  if convert(mapping, line) is :read(record)
      and mapping.new_fields.get(target) is some(field)
      and source_text(mapping, field, record.old_values) returns text {
    unknown_code_in_chain(field.chain, at, text, field.room)
  }
}

// The same goes for a piece's table, even if the joined value ends up empty.
pub proof fn unknown_code_in_piece(
  mapping: Mapping,
  line: Str,
  target: Size,
  piece: Size,
  source: Size,
  at: Size,
) {
  claim if convert(mapping, line) is :read(record)
      and mapping.new_fields.get(target) is some(field)
      and mapping.old_fields.get(source) is some(old_field)
      and field.pieces.get(piece) is some(:reads(reading))
      and reading.old_field == old_field.name
      and is_unknown_at(
        reading.chain,
        at,
        reading.text_in(record.old_values[source]),
        room_of(reading, old_field, field),
      )
      and record.cells[target] is :filled(value) {
    reports_default(reading.chain, at, value)
  }

  if convert(mapping, line) is :read(record)
      and mapping.new_fields.get(target) is some(field)
      and mapping.old_fields.get(source) is some(old_field)
      and field.pieces.get(piece) is some(:reads(reading)) {
    text = reading.text_in(record.old_values[source])
    unknown_code_in_chain(reading.chain, at, text, room_of(reading, old_field, field))
  }
}

// The step at this position is a table, which doesn't list the code that reaches it.
spec fn is_unknown_at(chain: [Step], at: Int, text: Str, room: Room) -> Bool {
  text.size <= Size.max_items()
    and chain.get(at) is some(:replace(lookup))
    and text_after(chain, at, text, room) is some(code)
    and not lookup.codes.has(without_padding(code))
}

// The table at this position has a default, and the value says that it was given one.
spec fn reports_default(chain: [Step], at: Int, value: Value) -> Bool {
  chain.get(at) is some(:replace(lookup))
    and lookup.default is not none
    and value.losses.has(:defaulted)
}

proof fn unknown_code_in_chain(chain: [Step], at: Size, text: Str, room: Room) {
  claim if is_unknown_at(chain, at, text, room)
      and steps.run_chain(chain, text, room) returns made {
    reports_default(chain, at, made)
  }

  if is_unknown_at(chain, at, text, room) and steps.run_chain(chain, text, room) returns _ {
    prove text_after(chain, at + 1, text, room) is not none
  }
}

spec fn has_default(chain: [Step]) -> Bool {
  any step in chain { step is :replace(lookup) and lookup.default is not none }
}

// A field says that it was given a default only if a table of its own, or of one of its pieces, has
// one.
pub proof fn no_other_default(mapping: Mapping, line: Str, target: Size) {
  claim if convert(mapping, line) is :read(record)
      and record.cells.get(target) is some(:filled(value))
      and value.losses.has(:defaulted) {
    field = mapping.new_fields[target]
    has_default(field.chain)
      or any piece in field.pieces { piece is :reads(reading) and has_default(reading.chain) }
  }

  if convert(mapping, line) is :read(record) and mapping.new_fields.get(target) is some(field) {
    default_in_cell(mapping, field, record.old_values)
  }
}

spec fn is_defaulted(cell: Cell) -> Bool { cell is :filled(value) and value.losses.has(:defaulted) }

proof fn default_in_cell(mapping: Mapping, field: NewField, old_values: [Text]) {
  require old_values.size == mapping.old_fields.size
  require field.plain_source() is none
    or any source in mapping.old_fields { field.plain_source() == source.name }
  claim if records.make_cell(mapping, field, old_values) returns cell and is_defaulted(cell) {
    has_default(field.chain)
      or any piece in field.pieces { piece is :reads(reading) and has_default(reading.chain) }
  }

  prove every text: Text {
    if is_defaulted(records.fill(field, text)) { has_default(field.chain) }
  }

  prove every piece in field.pieces {
    if joining.run_piece(mapping, field, piece, old_values) returns given
        and given.losses.has(:defaulted) {
      piece is :reads(reading) and has_default(reading.chain)
    }
  }
}

// A field whose last step shortens has what `Room.shorten` keeps, or is empty if that's blank.
// Cutting off more than padding is reported, unless the text was blank.
pub proof fn shortened_last(mapping: Mapping, line: Str, target: Size) {
  claim if convert(mapping, line) is :read(record)
      and mapping.new_fields.get(target) is some(field)
      and source_text(mapping, field, record.old_values) returns text
      and field.chain.last() is some(:shorten)
      and text_after(field.chain, field.chain.size - 1, text, field.room) is some(long)
      and record.cells[target] is :filled(value) {
    kept = without_padding(field.room.shorten(long))
    value.text == (if can_be_seen(kept) { kept } else { "" })
      and (kept == without_padding(long) or not can_be_seen(long) or value.losses.has(:shortened))
  }

  if convert(mapping, line) is :read(record) and mapping.new_fields.get(target) is some(field) {
    filled_by_own_steps(mapping, field, record.old_values)
  }
}

// Whatever its source, a field that's filled has what its own steps made, and their losses.
proof fn filled_by_own_steps(mapping: Mapping, field: NewField, old_values: [Text]) {
  claim if records.make_cell(mapping, field, old_values) returns cell
      and cell is :filled(value)
      and source_text(mapping, field, old_values) returns text {
    records.fill(field, text) returns _
      and records.fill(field, text) is :filled(own)
      and own.text == value.text
      and every loss in own.losses { value.losses.has(loss) }
  }
}
