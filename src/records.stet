// Converts one record.
import unicode
import ./mapping { Mapping, NewField }
import ./room { is_blank, without_padding }
import ./steps
import ./values { Refused, Value }

// Why a line doesn't fit the old layout.
pub type Misfit = wrong_length(Size) | split_character(field: Text)

// What became of one new field.
pub type Cell = filled(Value) | refused(Refused)

// The values of a record's key fields, in order.
pub type Key = List<Text>

pub data KeyChange { old_key: Key, new_key: Key }

// There's an old value for each old field, and a cell for each new field.
pub data Record { old_values: List<Text>, cells: List<Cell>, key_change: KeyChange? }

// A new field that has no source reads as a blank.
pub fn Record.old_value(self, source: Size?) -> Str {
  if source is some(index) { @old_values[index] } else { "" }
}

pub type Outcome = unreadable(Misfit) | read(Record)

pub fn Outcome.is_converted(self) -> Bool {
  self is :read(record) and record.cells.all(cell => cell is :filled(_))
}

pub fn Outcome.key_change(self) -> read KeyChange? {
  if self is :read(record) { record.key_change } else { none }
}

// Every field is tried, even after one is refused, so that one problem doesn't hide another.
pub fn convert(mapping: Mapping, line: Str) -> Outcome {
  claim if result is :read(record) { record.cells.size == mapping.new_fields.size }

  old_values = split(mapping, line) catch misfit { return :unreadable(misfit) }
  cells = mapping.new_fields.map(field => match mapping.source_index(field) {
    some(index) => fill(field, old_values[index])
    none => Cell.refused(Refused { reason: :no_source, at: "" })
  })

  key_change = find_key_change(mapping, old_values, cells)
  :read(Record { old_values, cells, key_change })
}

// Returns none if the mapping has no keys, or a part of the new key was refused. Old keys differ if
// any character does. New keys are compared in one normal form, since é is the same letter to a
// person, and to many databases, however it's stored.
fn find_key_change(mapping: Mapping, old_values: [Text], cells: [Cell]) -> KeyChange? {
  if not mapping.has_keys() { return none }
  var change = KeyChange { old_key: [], new_key: [] }
  for index, field in mapping.old_fields {
    if mapping.is_in_old_key(field) { change.old_key.push(old_values[index]) }
  }

  for index, field in mapping.new_fields {
    if field.role is not :key { continue }
    :filled(value) = cells[index] else return none
    change.new_key.push(unicode.nfc(value.text))
  }

  change
}

fn split(mapping: Mapping, line: Str) -> List<Text> {
  length = line.char_count()
  if length != mapping.old_length() { fail Misfit.wrong_length(length) }

  var old_values = List<Text>(), start = 0
  for field in mapping.old_fields {
    text = line[start..].first_chars(field.width)
    start += text.size
    if unicode.grapheme_start(line, start) != start { fail Misfit.split_character(field.name) }
    old_values.push(text)
  }

  old_values
}

pub fn fill(field: NewField, old_value: Str) -> Cell {
  // Nothing is cut to make it fit: a value that's too long is refused.
  claim if result is :filled(value) { field.room.holds(value.text) }
  claim if result is :filled(_) { steps.run_chain never failed }

  made = steps.run_chain(field.chain, old_value, field.room) catch refused {
    return :refused(refused)
  }

  text = without_padding(made.text)
  if field.role is not :optional and is_blank(text) {
    return :refused(Refused { reason: :blank, at: text })
  }

  if not field.room.holds(text) { return :refused(Refused { reason: :too_long, at: text }) }
  :filled(Value { text, losses: made.losses })
}
