// Finds different keys that became equal.
import unicode
import ./key_rules { is_look_of, look_alike, look_of, without_unseen }
import ./records { Key, KeyChange }
import ./room { is_invisible, without_padding }

// New keys are equal if they look the same.
pub fn as_seen(new_key: Key) -> Key {
  claim is_look_of(result, new_key)

  new_key.map(text => text_as_seen(text))
}

// Leaving out an invisible character can bare some padding, or bring a letter and its accent
// together.
fn text_as_seen(text: Str) -> Text {
  claim result == look_of(text)

  var seen = ""
  for char in text.chars {
    invariant seen.bytes + without_unseen(_rest) == without_unseen(text)

    if not is_invisible(char) { seen.push_char(char) }
  }

  unicode.nfc(without_padding(seen))
}

pub spec fn collide(a: KeyChange?, b: KeyChange?) -> Bool {
  a is some(first)
    and b is some(second)
    and first.old_key != second.old_key
    and look_alike(first.new_key, second.new_key)
}

pub spec fn has_collision(changes: [KeyChange?]) -> Bool {
  any i in 0..changes.size {
    any j in 0..changes.size { collide(changes[i], changes[j]) }
  }
}

// Returns each new key, as it's seen, that was made from more than one old key. A record that's
// rejected for another field counts too, since it would clash as soon as that field was mended.
pub fn colliding_keys(changes: [KeyChange?]) -> Set<Key> {
  claim result.is_empty() == not has_collision(changes)

  var first_old_keys = Map<Key, Key>(), colliding = Set<Key>()
  for at, each in changes {
    invariant colliding.is_empty() or has_collision(changes)
    invariant every key, old_key in first_old_keys {
      any i in 0..at {
        changes[i] is some(change) and is_look_of(key, change.new_key) and change.old_key == old_key
      }
    }

    invariant not colliding.is_empty() or every i in 0..at {
      if changes[i] is some(change) {
        any key, old_key in first_old_keys {
          is_look_of(key, change.new_key) and change.old_key == old_key
        }
      }
    }

    change = each else continue
    seen = as_seen(change.new_key)
    match first_old_keys.get(seen) {
      some(first) => if first != change.old_key { colliding.add(seen) }
      none => first_old_keys[seen] = change.old_key
    }
  }

  colliding
}
