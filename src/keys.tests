import ./examples { towns }
import ./mapping { Mapping }
import ./records
import ./room { Room }
import ./steps { Step }

fn collisions(plan: Mapping, lines: [Str]) -> List<Key> {
  colliding_keys(lines.map(line => records.convert(plan, line))).keys()
}

fn keyed_by(chain: [Step], width: room.Width = 3) -> Mapping {
  var plan = towns()
  plan.new_fields[0].chain = chain
  plan.new_fields[0].room = Room { width }
  plan
}

test "each kind of step can make two keys equal" {
  expect collisions(keyed_by([:shorten], 2), ["001Rabat   ", "002Safi    "]) == [["00"]]
  expect collisions(keyed_by([:trim]), [" 12Rabat   ", "12 Safi    "]) == [["12"]]
  expect collisions(keyed_by([:capitals]), ["ab1Rabat   ", "AB1Safi    "]) == [["AB1"]]
  expect collisions(keyed_by([:strip_zeros]), ["012Rabat   ", "12 Safi    "]) == [["12"]]
}

test "the same old key twice isn't a collision" {
  expect collisions(towns(), ["001Rabat   ", "001Safi    "]).is_empty()
}

test "a record that's rejected for another field still collides" {
  expect collisions(keyed_by([:shorten], 2), ["001Essaouir", "002        "]) == [["00"]]
}

test "keys that differ only in padding, or in how an accent is stored, are equal" {
  expect collisions(keyed_by([:shorten], 2), ["A 1Rabat   ", "A  Safi    "]) == [["A"]]
  expect collisions(towns(), ["é  Rabat   ", "e\u{301} Safi    "]) == [["é"]]
}

test "leaving out part of the old key collides" {
  var plan = towns()
  plan.old_fields[1].is_key = true
  expect collisions(plan, ["001Rabat   ", "001Safi    "]) == [["001"]]
}

test "marking the wrong old field as the key doesn't hide a collision" {
  var plan = keyed_by([:shorten], 2)
  plan.old_fields[0].is_key = false
  plan.old_fields[1].is_key = true
  expect collisions(plan, ["001Rabat   ", "002Rabat   "]) == [["00"]]
}

test "the parts of a key don't run together" {
  var plan = towns()
  plan.new_fields[1].role = :key
  expect collisions(plan, ["1  23      ", "12 3       "]).is_empty()
}

type Letter = zero | one | space
type Code = (Letter, Letter, Letter)

test "it agrees with comparing every pair" (codes: List<Code>) {
  old_keys =
    codes.map(((a, b, c)) => [a, b, c].map(letter => ["0", "1", " "][Int(letter)]).join(""))
  var expected = Set<Key>()
  for a in old_keys {
    for b in old_keys {
      if a != b and a.trim() == b.trim() and not a.is_blank() { expected.add([a.trim()]) }
    }
  }

  lines = old_keys.map(key => "{key}Rabat   ")
  expect Set.of(collisions(keyed_by([:trim]), lines.map(line => line[..]))) == expected
}
