// Finds different keys that became equal.
import ./records { Key, KeyChange }

pub spec fn collide(a: KeyChange?, b: KeyChange?) -> Bool {
  a is some(first)
    and b is some(second)
    and first.old_key != second.old_key
    and first.new_key == second.new_key
}

pub spec fn has_collision(changes: [KeyChange?]) -> Bool {
  any i in 0..changes.size {
    any j in 0..changes.size { collide(changes[i], changes[j]) }
  }
}

// Returns each new key that was made from more than one old key. A record that's rejected for
// another field counts too, since it would clash as soon as that field was mended.
pub fn colliding_keys(changes: [KeyChange?]) -> Set<Key> {
  claim result.is_empty() == not has_collision(changes)

  var first_old_keys = Map<Key, Key>(), colliding = Set<Key>()
  for at, each in changes {
    invariant every new_key, old_key in first_old_keys {
      any i in 0..at {
        changes[i] is some(change) and change.new_key == new_key and change.old_key == old_key
      }
    }

    invariant every i in 0..at {
      if changes[i] is some(change) {
        first_old_keys.get(change.new_key) == change.old_key or not colliding.is_empty()
      }
    }

    change = each else continue
    match first_old_keys.get(change.new_key) {
      some(first) => if first != change.old_key { colliding.add(change.new_key) }
      none => first_old_keys[change.new_key] = change.old_key
    }
  }

  colliding
}
