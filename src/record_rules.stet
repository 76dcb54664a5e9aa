// The rules on codes and shortening, for a whole record. Only proofs are here.
import ./blank_rules { can_be_seen }
import ./mapping { Mapping }
import ./records { convert }
import ./room { without_padding }
import ./steps { text_after }

// The new field at `target` is filled from just the old one at `source`.
spec fn is_fed(mapping: Mapping, target: Size, source: Size) -> Bool {
  target < mapping.new_fields.size
    and source < mapping.old_fields.size
    and mapping.new_fields[target].plain_source() == mapping.old_fields[source].name
}

// A record in which an unknown code reaches a table is rejected, unless that table has a default.
// Then the field is refused for some other reason, or else says that it was given the default.
pub proof fn unknown_code(mapping: Mapping, line: Str, target: Size, source: Size, at: Size) {
  claim if convert(mapping, line) is :read(record) and is_fed(mapping, target, source) {
    field = mapping.new_fields[target]
    if field.chain.get(at) is some(:replace(lookup))
        and text_after(field.chain, at, record.old_values[source], field.room) is some(code)
        and not lookup.codes.has(without_padding(code))
        and record.cells[target] is :filled(value) {
      lookup.default is not none and value.losses.has(:defaulted)
    }
  }

  if convert(mapping, line) is :read(record) and is_fed(mapping, target, source) {
    field = mapping.new_fields[target]
    old_value = record.old_values[source]
    if field.chain.get(at) is some(:replace(lookup))
        and text_after(field.chain, at, old_value, field.room) is some(code)
        and not lookup.codes.has(without_padding(code))
        and record.cells[target] is :filled(value) {
      prove text_after(field.chain, at + 1, old_value, field.room) is not none
      prove steps.loss_at(field.chain, at, old_value, field.room) == :defaulted
    }
  }
}

// A field says that it was given a default only if one of its or its pieces' tables has one.
pub proof fn no_other_default(mapping: Mapping, line: Str, target: Size) {
  claim if convert(mapping, line) is :read(record)
      and record.cells.get(target) is some(:filled(value))
      and value.losses.has(:defaulted) {
    mapping.new_fields[target].all_steps()
      .any(step => step is :replace(lookup) and lookup.default is not none)
  }
}

// A field whose last step shortens has what `Room.shorten` keeps, or is empty if that's blank.
pub proof fn shortened_last(mapping: Mapping, line: Str, target: Size, source: Size) {
  claim if convert(mapping, line) is :read(record) and is_fed(mapping, target, source) {
    field = mapping.new_fields[target]
    if field.chain.last() is some(:shorten)
        and text_after(field.chain, field.chain.size - 1, record.old_values[source], field.room)
          is some(long)
        and record.cells[target] is :filled(value) {
      kept = without_padding(field.room.shorten(long))
      value.text == (if can_be_seen(kept) { kept } else { "" })
        and (kept == without_padding(long) or not can_be_seen(long) or value.losses.has(:shortened))
    }
  }
}
