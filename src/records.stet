// Converts one record.
import json { Json }
import ./character_rules { can_be_seen }
import ./characters { is_inside_character, looks_blank }
import ./joining
import ./key_rules
import ./keys { KeyChange }
import ./mapping { Mapping, NewField }
import ./room { without_padding }
import ./steps
import ./values { Loss, Refused, Value }

// Why a line doesn't fit the old layout.
pub type Misfit = wrong_length(Size) | split_character(field: Text)

// What became of one new field.
pub type Cell = filled(Value) | refused(Refused)

pub fn Cell.of(make: fn() -> Value fails Refused) -> Cell {
  value = make() catch refused { return :refused(refused) }
  :filled(value)
}

// There's an old value for each old field, and a cell for each new field. keys.stet says why it
// holds its keys.
pub data Record { old_values: List<Text>, cells: List<Cell>, key_change: KeyChange? }

pub type Outcome = unreadable(Misfit) | read(Record)

// An approval's fingerprint has this JSON, so renaming a field or a case in it withdraws approvals.
pub Outcome is Json

pub fn Outcome.is_converted(self) -> Bool {
  claim result == (self is :read(record) and not any cell in record.cells { cell is :refused(_) })

  self is :read(record) and record.cells.all(cell => cell is :filled(_))
}

// The values are the whole line, cut at the old fields' widths.
spec fn is_split(mapping: Mapping, line: [u8], values: [Text]) -> Bool {
  values.size == mapping.old_fields.size
    and values.flat_map(value => value.bytes) == line
    and every i, field in mapping.old_fields { values[i].char_count() == field.width }
}

// Every field is tried, even after one is refused, so that one problem doesn't hide another.
pub fn convert(mapping: Mapping, line: Str) -> Outcome {
  claim if result is :read(record) { record.cells.size == mapping.new_fields.size }
  claim if result is :read(record) { is_split(mapping, line, record.old_values) }

  // A plain line of the right length is always read.
  claim if line.char_count() == mapping.old_length() and line.bytes.all(byte => byte is ' '..='~') {
    result is :read(_)
  }

  // Each cell is made by its own field, from this record's old values.
  claim if result is :read(record) {
    every i, field in mapping.new_fields {
      make_cell(mapping, field, record.old_values) returns _
        and record.cells[i] == make_cell(mapping, field, record.old_values)
    }
  }

  // A record has keys just if both layouts do, and no part of its new key was refused.
  claim if result is :read(record) { key_rules.has_right_keys(mapping, record) }

  // A line that fits is read in the same way as one that doesn't.
  claim if result is :read(record) { record == read_at_usual_positions(mapping, line) }

  old_values = split(mapping, line) catch misfit { return :unreadable(misfit) }
  :read(make_record(mapping, old_values))
}

// Reads a line whether or not it fits, with spaces for what's missing, and without any excess.
pub fn read_at_usual_positions(mapping: Mapping, line: Str) -> Record {
  claim is_split(
    mapping,
    line.first_chars(mapping.old_length()).pad_end(mapping.old_length()),
    result.old_values,
  )

  claim key_rules.has_right_keys(mapping, result)
  claim every i, field in mapping.new_fields {
    make_cell(mapping, field, result.old_values) returns _
      and result.cells[i] == make_cell(mapping, field, result.old_values)
  }

  length = mapping.old_length()
  make_record(mapping, cut(mapping, line.first_chars(length).pad_end(length)))
}

fn make_record(mapping: Mapping, take old_values: List<Text>) -> Record {
  proved require old_values.size == mapping.old_fields.size

  cells = mapping.new_fields.map(field => make_cell(mapping, field, old_values))
  key_change = keys.of_fields(mapping, old_values, cells)
  Record { old_values, cells, key_change }
}

fn split(mapping: Mapping, line: Str) -> List<Text> {
  claim if succeeds {
    line.char_count() == mapping.old_length() and result == cut(mapping, line)
  }

  claim if succeeds { is_split(mapping, line, result) }

  length = line.char_count()
  if length != mapping.old_length() { fail Misfit.wrong_length(length) }

  old_values = cut(mapping, line)
  var end = 0
  for at, field in mapping.old_fields {
    end += old_values[at].size
    if is_inside_character(line, end) { fail Misfit.split_character(field.name) }
  }

  old_values
}

fn cut(mapping: Mapping, line: Str) -> List<Text> {
  proved require line.char_count() == mapping.old_length()
  claim is_split(mapping, line, result)

  var old_values = List<Text>(), start = 0
  for at, field in mapping.old_fields {
    invariant old_values.size == at and 0 <= start <= line.size and line.is_boundary(start)
    invariant old_values.flat_map(value => value.bytes) == line.bytes[..start]
    invariant line.bytes[start..].char_count() == mapping.old_fields[at..].sum(each => each.width)
    invariant every i in 0..at { old_values[i].char_count() == mapping.old_fields[i].width }

    text = line[start..].first_chars(field.width)
    proof char_count_join(text, line.bytes[start + text.size..])
    prove line.bytes[start..] == text.bytes + line.bytes[start + text.size..]
    prove mapping.old_fields[at..].sum(each => each.width)
      == field.width + mapping.old_fields[at + 1..].sum(each => each.width)
    prove mapping.old_fields[at + 1..].sum(each => each.width) >= 0
    prove text.char_count() == field.width
    start += text.size
    old_values.push(text)
  }

  proof no_chars_is_empty(line[start..])
  prove start == line.size
  old_values
}

proof fn no_chars_is_empty(text: Str) {
  claim if text.char_count() == 0 { text.size == 0 }
}

proof fn char_count_join(a: [u8], b: [u8]) {
  claim (a + b).char_count() == a.char_count() + b.char_count()
}

pub fn make_cell(mapping: Mapping, field: NewField, old_values: [Text]) -> Cell {
  claim field.has_source() or result is :refused(_)

  // A plain source gives the field all of the old field that has its name.
  claim every at, source in mapping.old_fields {
    if field.plain_source() == source.name and at < old_values.size {
      result == fill(field, old_values[at])
    }
  }

  // The joined value goes through the field's own steps and checks, and keeps its pieces' losses.
  claim if joining.join(mapping, field, old_values) returns joined {
    match fill(field, joined.text) {
      :filled(own) => result is :filled(value) and value.text == own.text and every loss: Loss {
        value.losses.has(loss) == (own.losses.has(loss) or joined.losses.has(loss))
      }
      :refused(refused) => result == :refused(refused)
    }
  }

  claim if joining.join(mapping, field, old_values) fails refused { result == :refused(refused) }
  claim if result is :filled(_) and field.plain_source() is none {
    joining.join(mapping, field, old_values) returns _
  }

  // Most sources are plain, and this saves copying their values.
  if field.pieces is [:reads(lone)] and lone.is_plain() and mapping.source_index(lone) is some(at) {
    return fill(field, old_values[at])
  }

  joined = joining.join(mapping, field, old_values) catch refused { return :refused(refused) }
  var cell = fill(field, joined.text)
  if edit cell is :filled(value) { value.add_losses(joined.losses) }

  cell
}

pub fn fill(field: NewField, old_value: Str) -> Cell {
  // Nothing is cut to make it fit: a value that's too long is refused.
  claim if result is :filled(value) { field.room.holds(value.text) }
  claim if result is :filled(_) { steps.run_chain never failed }

  // A field never holds what can't be seen, and only an optional one is left empty.
  claim if result is :filled(value) {
    can_be_seen(value.text) or (field.role is :optional and value.text.is_empty())
  }

  // The value is what the field's own steps made, or empty if that's blank. A good one is never
  // refused.
  claim if steps.run_chain(field.chain, old_value, field.room) returns made {
    text = without_padding(made.text)
    if can_be_seen(text) and field.room.holds(text) {
      result is :filled(value) and value.text == text and value.losses == made.losses
    } else if not can_be_seen(text) and field.role is :optional {
      result is :filled(value) and value.text == "" and value.losses == made.losses
    } else {
      result is :refused(_)
    }
  }

  claim if steps.run_chain(field.chain, old_value, field.room) fails refused {
    result == :refused(refused)
  }

  made = steps.run_chain(field.chain, old_value, field.room) catch refused {
    return :refused(refused)
  }

  text = without_padding(made.text)
  if looks_blank(text) {
    if field.role is :optional { return :filled(Value { text: "", losses: made.losses }) }
    return :refused(Refused { reason: :blank, at: text })
  }

  if not field.room.holds(text) { return :refused(Refused { reason: :too_long, at: text }) }
  :filled(Value { text, losses: made.losses })
}
