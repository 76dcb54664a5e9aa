import unicode
import ./examples { joined_from, review_of, towns, with_steps }
import ./mapping { Mapping }
import ./room { Room }
import ./steps { Step }

fn collisions(plan: Mapping, lines: [Str]) -> List<Key> {
  review_of(plan, lines).trial.colliding_keys.keys()
}

fn keyed_by(chain: [Step], width: room.Width = 3) -> Mapping {
  var plan = towns()
  plan.new_fields[0].chain = chain
  plan.new_fields[0].room = Room { width }
  plan
}

test "each kind of step can make two keys equal" {
  expect collisions(keyed_by([:shorten], 2), ["001Rabat   ", "002Safi    "]) == [["00"]]
  expect collisions(keyed_by([:trim]), [" 12Rabat   ", "12 Safi    "]) == [["12"]]
  expect collisions(keyed_by([:capitals]), ["ab1Rabat   ", "AB1Safi    "]) == [["AB1"]]
  expect collisions(keyed_by([:strip_zeros]), ["012Rabat   ", "12 Safi    "]) == [["12"]]
}

test "the same old key twice isn't a collision" {
  expect collisions(towns(), ["001Rabat   ", "001Safi    "]).is_empty()
}

test "a record that's rejected for another field still collides" {
  expect collisions(keyed_by([:shorten], 2), ["001Essaouir", "002        "]) == [["00"]]
}

test "keys that differ only in padding, or in how an accent is stored, are equal" {
  expect collisions(keyed_by([:shorten], 2), ["A 1Rabat   ", "A  Safi    "]) == [["A"]]
  expect collisions(towns(), ["é  Rabat   ", "e\u{301} Safi    "]) == [["é"]]
}

test "a collision's examples are together, whatever invisible characters they have" {
  review = review_of(joined_from([2], [with_steps("A", [])]), ["\u{200f}1", "2 ", "1 ", "\02"])
  expect review.problems[0].examples.map(example => example.records[0]) == [0, 2, 1, 3]
}

test "leaving out part of the old key collides" {
  var plan = towns()
  plan.old_fields[1].is_key = true
  expect collisions(plan, ["001Rabat   ", "001Safi    "]) == [["001"]]
}

test "marking the wrong old field as the key doesn't hide a collision" {
  var plan = keyed_by([:shorten], 2)
  plan.old_fields[0].is_key = false
  plan.old_fields[1].is_key = true
  expect collisions(plan, ["001Rabat   ", "002Rabat   "]) == [["00"]]
}

test "the parts of a key don't run together" {
  var plan = towns()
  plan.new_fields[1].role = :key
  expect collisions(plan, ["1  23      ", "12 3       "]).is_empty()
}

type Letter = zero | one | space
type Code = (Letter, Letter, Letter)

test "the colliding keys are those found by comparing every pair" (codes: List<Code>) {
  old_keys =
    codes.map(((a, b, c)) => [a, b, c].map(letter => ["0", "1", " "][Int(letter)]).join(""))
  var expected = Set<Key>()
  for a in old_keys {
    for b in old_keys {
      if a != b and a.trim() == b.trim() and not a.is_blank() { expected.add([a.trim()]) }
    }
  }

  lines = old_keys.map(key => "{key}Rabat   ")
  expect Set.of(collisions(keyed_by([:trim]), lines.map(line => line[..]))) == expected
}

table Symbol | text: Str {
  letter     | "e"
  space      | " "
  accented   | "é"
  mark       | "\u{301}"
  nul        | "\0"
  tab        | "\t"
  direction  | "\u{200f}"
}

type Length = Int where 0 <= it <= 7

// The old layout is a key of 1 and 3 characters, and 1 more. Only those 3 feed the new key.
data DrawnLine { symbols: [Symbol; 7], length: Length }

fn DrawnLine.text(self, from: Int, to: Int) -> Text {
  List
    .filled_by(to - from, at => if from + at < @length { @symbols[from + at].text } else { " " })
    .join("")
}

// The new key as a person would read it, or none if it's blank or needs more than 5 bytes.
fn DrawnLine.new_key(self, is_trimmed: Bool) -> Text? {
  old_value = @text(1, 4)
  value = if is_trimmed { old_value.trim() } else { old_value.trim_end_chars(" ") }
  seen = value.replace("\0", "").replace("\t", "").replace("\u{200f}", "")
  if seen.is_blank() or value.size > 5 { return none }
  seen.trim_end().replace("e\u{301}", "é")
}

test "lines of any length collide just if different keys become equal at the usual positions" (
  lines: [DrawnLine; 6],
  is_trimmed: Bool,
) {
  var plan = joined_from([1, 3, 1], [with_steps("B", if is_trimmed { [:trim] } else { [] })])
  plan.old_fields[2].is_key = false
  plan.new_fields[0].room.width = 5
  samples = lines.map(line => line.text(0, line.length))
  review = review_of(plan, samples.map(sample => sample[..]))

  var old_keys = Set<Text>()
  for at, line in lines {
    key = line.new_key(is_trimmed)
    collides = key is not none
      and lines.any(
        other => other.new_key(is_trimmed) == key and other.text(0, 4) != line.text(0, 4)
      )
    if collides { old_keys.add(line.text(0, 4)) }

    kinds = review.problems
      .filter(problem => problem.examples.any(example => example.records.has(at)))
      .map(problem => problem.kind)
    expect kinds.has(:collision) == collides
    if line.length != 5 {
      expect kinds.filter(kind => kind is not :collision) == [:unreadable]
    }
  }

  counts = review.counts()
  expect counts.colliding == old_keys.size and counts.converted + counts.rejected == lines.size
  expect (review.blocker() == :collision) == not old_keys.is_empty()
}

test "no invisible character tells two keys apart, wherever it is in them" {
  plan = joined_from([4], [with_steps("A", [])])
  ranges = unicode.property_ranges(each("Cc", "Default_Ignorable_Code_Point"))
    else panic("Unicode has both")
  for range in ranges.chunks(2) {
    for code in range[0]..=range[1] {
      invisible = Char.of(u32(code)) else panic("it's a Char")
      for key in ["{invisible}é1 ", "e{invisible}\u{301}1", "é1{invisible} ", "é1 {invisible}"] {
        expect collisions(plan, ["é1  ", key]) == [["é1"]]
      }
    }
  }
}
