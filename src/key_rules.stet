// What a record's keys are, and the rule on collisions in terms of its fields. Only proofs are
// here.
import unicode
import ./character_rules { without_invisible }
import ./keys { KeyChange }
import ./mapping { Mapping }
import ./records { Cell, Record, read_at_usual_positions }
import ./review { Review }

// The old field at this position is marked as a key, or a piece of a new key field reads it.
spec fn is_old_key_at(mapping: Mapping, at: Int) -> Bool {
  mapping.old_fields.get(at) is some(source)
    and (source.is_key or any field in mapping.new_fields {
      field.role is :key and any piece in field.pieces {
        piece is :reads(reading) and reading.old_field == source.name
      }
    })
}

spec fn is_new_key_at(mapping: Mapping, at: Int) -> Bool {
  mapping.new_fields.get(at) is some(field) and field.role is :key
}

// The positions of the key's parts, among the first `count` fields.
pub spec fn old_key_places(mapping: Mapping, count: Int) -> [Int] {
  range_list(0, count).filter(at => is_old_key_at(mapping, at))
}

pub spec fn new_key_places(mapping: Mapping, count: Int) -> [Int] {
  range_list(0, count).filter(at => is_new_key_at(mapping, at))
}

pub spec fn is_old_key(key: [Text], places: [Int], old_values: [Text]) -> Bool {
  key.size == places.size and every i, at in places { old_values.get(at) == key[i] }
}

pub spec fn is_new_key(key: [Text], places: [Int], cells: [Cell]) -> Bool {
  key.size == places.size and every i, at in places {
    cells.get(at) is some(:filled(value)) and key[i] == unicode.nfc_spec(value.text)
  }
}

// Says when a record has keys, and which values they hold.
pub spec fn is_key_change(
  mapping: Mapping,
  old_values: [Text],
  cells: [Cell],
  change: KeyChange?,
) -> Bool {
  has_keys = (any field in mapping.old_fields { field.is_key })
    and any field in mapping.new_fields { field.role is :key }
  is_whole = every at, cell in cells { not is_new_key_at(mapping, at) or cell is :filled(_) }
  match change {
    none => not (has_keys and is_whole)
    some(keys) => has_keys
      and is_whole
      and is_old_key(keys.old_key, old_key_places(mapping, mapping.old_fields.size), old_values)
      and is_new_key(keys.new_key, new_key_places(mapping, mapping.new_fields.size), cells)
  }
}

pub spec fn has_right_keys(mapping: Mapping, record: Record) -> Bool {
  is_key_change(mapping, record.old_values, record.cells, record.key_change)
    and record.cells.size == mapping.new_fields.size
}

spec fn unpadded(text: [u8]) -> [u8] {
  decreases text.size
  claim result.size <= text.size and result == text[..result.size]
  claim result.last() != ' ' and every at in result.size..text.size { text[at] == ' ' }

  if text.last() == ' ' { unpadded(text[..text.size - 1]) } else { text }
}

// What's left of a text without its invisible characters and its padding, in one normal form.
pub spec fn look_of(text: [u8]) -> [u8] { unicode.nfc_spec(unpadded(without_invisible(text))) }

pub spec fn is_look_of(seen: [Text], key: [Text]) -> Bool {
  opaque
  seen.size == key.size and every at, text in key { seen[at] == look_of(text) }
}

pub spec fn look_alike(a: [Text], b: [Text]) -> Bool {
  opaque
  a.size == b.size and every at, text in a { look_of(text) == look_of(b[at]) }
}

pub proof fn looks_compare(seen_a: [Text], a: [Text], seen_b: [Text], b: [Text]) {
  about is_look_of(seen_a, a), is_look_of(seen_b, b)
  claim if is_look_of(seen_a, a) and is_look_of(seen_b, b) {
    (seen_a == seen_b) == look_alike(a, b)
  }
}

// Both are filled with text that looks the same.
spec fn are_equal(a: Cell?, b: Cell?) -> Bool {
  a is some(:filled(mine))
    and b is some(:filled(theirs))
    and look_of(unicode.nfc_spec(mine.text)) == look_of(unicode.nfc_spec(theirs.text))
}

// The records differ in some old key field, and yet each new key field has the same text in both.
// This looks only at their fields, and not at the keys that the code picked out.
spec fn become_equal(mapping: Mapping, a: Record, b: Record) -> Bool {
  (any at in 0..mapping.old_fields.size {
    is_old_key_at(mapping, at) and a.old_values.get(at) != b.old_values.get(at)
  })
    and every at in 0..mapping.new_fields.size {
      if is_new_key_at(mapping, at) { are_equal(a.cells.get(at), b.cells.get(at)) }
    }
}

// Two records collide just if different keys become equal in them.
pub proof fn collisions_are_exact(mapping: Mapping, a: Record, b: Record) {
  require mapping.has_keys(), has_right_keys(mapping, a), has_right_keys(mapping, b)
  claim keys.collide(a.key_change, b.key_change) == become_equal(mapping, a, b)

  if a.key_change is some(mine) and b.key_change is some(theirs) {
    old_keys_compare(mapping, a.old_values, b.old_values, mine.old_key, theirs.old_key)
    new_keys_compare(mapping, a.cells, b.cells, mine.new_key, theirs.new_key)
  }
}

// An approved mapping makes no two samples' keys equal, whether or not they fit the old layout.
pub proof fn approved_keys_stay_apart(review: Review, first: Size, second: Size) {
  require review.approval is not none, first < review.samples.size, second < review.samples.size
  claim if read_at_usual_positions(review.mapping, review.samples[first]) returns a
      and read_at_usual_positions(review.mapping, review.samples[second]) returns b {
    not become_equal(review.mapping, a, b)
  }

  if read_at_usual_positions(review.mapping, review.samples[first]) returns a
      and read_at_usual_positions(review.mapping, review.samples[second]) returns b {
    collisions_are_exact(review.mapping, a, b)
  }
}

proof fn old_keys_compare(mapping: Mapping, a: [Text], b: [Text], a_key: [Text], b_key: [Text]) {
  require is_old_key(a_key, old_key_places(mapping, mapping.old_fields.size), a)
  require is_old_key(b_key, old_key_places(mapping, mapping.old_fields.size), b)
  claim (a_key != b_key) == any at in 0..mapping.old_fields.size {
    is_old_key_at(mapping, at) and a.get(at) != b.get(at)
  }
}

proof fn new_keys_compare(mapping: Mapping, a: [Cell], b: [Cell], a_key: [Text], b_key: [Text]) {
  require is_new_key(a_key, new_key_places(mapping, mapping.new_fields.size), a)
  require is_new_key(b_key, new_key_places(mapping, mapping.new_fields.size), b)
  claim look_alike(a_key, b_key) == every at in 0..mapping.new_fields.size {
    if is_new_key_at(mapping, at) { are_equal(a.get(at), b.get(at)) }
  }
}
