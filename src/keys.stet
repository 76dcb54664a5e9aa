// What a line's keys are, and how they're compared. key_rules.stet says the same for the proofs.
import unicode
import ./character_rules { without_invisible }
import ./characters { is_invisible }
import ./key_rules { is_key_change, is_look_of, is_new_key, look_alike, look_of }
import ./mapping { Mapping, OldField }
import ./records { Cell, Outcome }
import ./room { without_padding }

// The values of a line's key fields, in order.
pub type Key = List<Text>

pub data KeyChange { old_key: Key, new_key: Key }

// Returns any line's keys. One that doesn't fit has them too, since it would clash as soon as it
// was mended. `Trial.key_changes` keeps these, and is the place to look them up.
//
// A Record holds its keys as well, only because an approval's fingerprint is made from the
// outcomes. Taking them out of a Record, or adding them to a Misfit, would withdraw saved
// approvals.
pub fn of_line(plan: Mapping, line: Str, outcome: Outcome) -> KeyChange? {
  match outcome {
    :read(record) => record.key_change
    :unreadable(_) => records.read_at_usual_positions(plan, line).key_change
  }
}

// Picks the keys out of a line's fields. Returns none if the mapping has no keys, or a part of the
// new key was refused.
pub fn of_fields(plan: Mapping, old_values: [Text], cells: [Cell]) -> KeyChange? {
  proved require old_values.size == plan.old_fields.size, cells.size == plan.new_fields.size
  claim is_key_change(plan, old_values, cells, result)

  if not plan.has_keys() { return none }
  new_key = try pick_new_key(plan, cells)
  KeyChange { old_key: pick_old_key(find_old_key_fields(plan), old_values), new_key }
}

// Whatever feeds the new key counts as part of the old one, whole, so that a field that was marked
// wrongly can't hide a collision.
fn is_in_old_key(plan: Mapping, field: OldField) -> Bool {
  field.is_key or plan.new_fields.any(each => each.role is :key and each.reads(field.name))
}

// Returns their positions, for `pick_old_key`.
pub fn find_old_key_fields(plan: Mapping) -> List<Int> {
  claim result == key_rules.old_key_places(plan, plan.old_fields.size)

  var positions = List<Int>()
  for at, field in plan.old_fields {
    invariant positions == key_rules.old_key_places(plan, at)

    if is_in_old_key(plan, field) { positions.push(at) }
  }

  positions
}

// An old key is compared as it is, so two differ if any character does.
pub fn pick_old_key(key_fields: [Int], old_values: [Text]) -> Key {
  key_fields.map(at => old_values[at])
}

// A new key is kept in one normal form, since é is the same letter to a person, and to many
// databases, however it's stored. This is the form that examples show and fingerprints cover, so it
// keeps its invisible characters. It's compared by `as_seen`.
fn pick_new_key(plan: Mapping, cells: [Cell]) -> Key? {
  proved require cells.size == plan.new_fields.size

  var key = Key()
  for index, field in plan.new_fields {
    invariant is_new_key(key, key_rules.new_key_places(plan, index), cells)

    if field.role is not :key { continue }
    :filled(value) = cells[index] else return none
    key.push(unicode.nfc(value.text))
  }

  key
}

// New keys are equal if they look the same.
pub fn as_seen(new_key: Key) -> Key {
  claim is_look_of(result, new_key)

  new_key.map(text => text_as_seen(text))
}

// Leaving out an invisible character can bare some padding, or bring a letter and its accent
// together. So the text is unpadded and put in normal form again.
fn text_as_seen(text: Str) -> Text {
  claim result == look_of(text)

  var seen = ""
  for char in text.chars {
    invariant seen.bytes + without_invisible(_rest) == without_invisible(text)

    if not is_invisible(char) { seen.push_char(char) }
  }

  unicode.nfc(without_padding(seen))
}

pub spec fn collide(a: KeyChange?, b: KeyChange?) -> Bool {
  a is some(first)
    and b is some(second)
    and first.old_key != second.old_key
    and look_alike(first.new_key, second.new_key)
}

pub spec fn has_collision(changes: [KeyChange?]) -> Bool {
  any i in 0..changes.size {
    any j in 0..changes.size { collide(changes[i], changes[j]) }
  }
}

// Returns each new key, as it's seen, that was made from more than one old key. A record that's
// rejected for another field counts too, since it would clash as soon as that field was mended.
pub fn colliding_keys(changes: [KeyChange?]) -> Set<Key> {
  claim result.is_empty() == not has_collision(changes)

  var first_old_keys = Map<Key, Key>(), colliding = Set<Key>()
  for at, each in changes {
    invariant colliding.is_empty() or has_collision(changes)
    invariant every key, old_key in first_old_keys {
      any i in 0..at {
        changes[i] is some(change) and is_look_of(key, change.new_key) and change.old_key == old_key
      }
    }

    invariant not colliding.is_empty() or every i in 0..at {
      if changes[i] is some(change) {
        any key, old_key in first_old_keys {
          is_look_of(key, change.new_key) and change.old_key == old_key
        }
      }
    }

    change = each else continue
    seen = as_seen(change.new_key)
    match first_old_keys.get(seen) {
      some(first) => if first != change.old_key { colliding.add(seen) }
      none => first_old_keys[seen] = change.old_key
    }
  }

  colliding
}
