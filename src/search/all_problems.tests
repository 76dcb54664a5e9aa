import ../amounts { AmountRule }
import ../codes { CodeTable }
import ../dates { DateRule }
import ../examples { joined_from, part_of, review_of, towns }
import ../mapping { OldField, Role }
import ../pieces { Piece }
import ../records
import ../room { Room }
import ../steps { Step }
import ../values

// Describes each problem in a line.
fn listed(plan: Mapping, lines: [Str]) -> List<Text> {
  samples: List<Text> = lines.map(line => copy line)
  find(plan, samples, Trial(plan, samples)).map(problem => {
    shown = problem.examples.map(example => {
      "{example.change.before}>{example.change.after else example.change.note} {example.records}"
    })

    "{problem.subject.label()} {problem.kind.label()}: {shown.join(", ")}"
  })
}

test "a clean trial has no problems" {
  expect listed(towns(), ["001Rabat   ", "002Rabat   "]).is_empty()
}

test "each fault of a rejected record is listed, and equal values share an example" {
  expect listed(towns(), ["   Tanger  ", "002Tanger  ", "3"]) == [
    "(record) doesn't fit the old layout: 3>has 1 character, not 11 [2]",
    "id blank: > [0]",
    "name too long: Tanger>needs 6 bytes [0, 1]",
  ]
}

test "shortening can merge names" {
  var plan = towns()
  plan.new_fields[1].chain = [:trim, :shorten]
  expect listed(plan, ["001Tanger  ", "002Safi    ", "003 Safi   ", "004Tange   "]) == [
    "name shortened: Tanger>Tange [0]",
    "name different values merged: Tanger>Tange [0], Tange>Tange [3]",
  ]
}

test "a collision comes first, with each old key that's in it" {
  var plan = towns()
  plan.new_fields[0].chain = [:trim]
  expect listed(plan, ["1  Rabat   ", "2  Safi    ", " 1 Rabat   ", "2  Fès     "]) == [
    "(key) different keys become equal: 1  >1 [0],  1 >1 [2]",
    "(key) old key is repeated: 2  > [1, 3]",
  ]
}

test "an old key is reported as repeated even if its new key is refused" {
  var plan = towns()
  plan.new_fields[0].room.width = 2
  expect listed(plan, ["001Rabat   ", "2  Safi    ", "001Taza    ", "003Fès     "]) == [
    "id too long: 001>needs 3 bytes [0, 2], 003>needs 3 bytes [3]",
    "(key) old key is repeated: 001> [0, 2]",
  ]
}

test "an old field that nothing uses is lost, where it isn't blank" {
  var plan = towns()
  plan.new_fields.truncate(1)
  expect listed(plan, ["001Rabat   ", "002        "]) == ["NAME not carried over: Rabat> [0]"]
}

test "each stretch that no new field reads is lost, where it isn't blank" {
  var plan = towns()
  plan.new_fields[1].pieces = [part_of("NAME", 2, 3), part_of("NAME", 3, 4), part_of("NAME", 7, 7)]
  expect listed(plan, ["001Rabat   ", "002 Safi  x", "003\0Taz\0 a "]) == [
    "NAME 1–1 not carried over: R> [0]",
    "NAME 5–6 not carried over: t> [0], i> [1]",
    "NAME 8–8 not carried over: x> [1]",
  ]
}

test "what's beside an accented letter is lost, and cutting the letter rejects the record" {
  expect listed(joined_from([3], [part_of("A", 1, 2)]), ["e\u{301}x"])
    == ["A 3–3 not carried over: x> [0]"]
  expect listed(joined_from([3], [part_of("A", 2, 3)]), ["e\u{301}x"])
    == ["id cuts a character: \u{301}x> [0]", "A 1–1 not carried over: e> [0]"]
}

test "an old field that feeds the new key in part is wholly in the old key" {
  var plan = towns()
  plan.new_fields[0].pieces = [part_of("CODE", 1, 2), part_of("NAME", 1, 1)]
  expect listed(plan, ["001Rabat   ", "001Rif     "]) == [
    "(key) different keys become equal: 001|Rabat   >00R [0], 001|Rif     >00R [1]",
    "CODE 3–3 not carried over: 1> [0, 1]",
  ]
}

test "an optional date that's filled with NULs is blank, and no problem" {
  var plan = towns()
  plan.old_fields[1].width = 6
  plan.new_fields[1].room.width = 10
  plan.new_fields[1].role = :optional
  plan.new_fields[1].chain = [
    :date(DateRule { from: "DDMMYY", to: "YYYY-MM-DD", first_year: 1950 }),
  ]
  lines = ["001\0\0\0\0\0\0", "002      ", "003150362"]
  expect listed(plan, lines).is_empty()
  for at, date in ["", "", "1962-03-15"] {
    :read(record) = records.convert(plan, lines[at]) else panic("it's readable")
    expect record.cells[1] == :filled(values.Value { text: date })
  }
}

test "two blanks aren't merged, but a blank and a value are" {
  var plan = towns()
  plan.old_fields[1].width = 1
  codes: Map<Text, Text> = Map.of_pairs([("", "NONE"), ("\0", "NONE"), ("N", "NONE")])
  plan.new_fields[1].chain = [:replace(CodeTable { codes })]
  expect listed(plan, ["001 ", "002\0"]).is_empty()
  expect listed(plan, ["001\0", "002N"])
    == ["name different values merged: \0>NONE [0], N>NONE [1]"]
}

test "joining can merge values, and an example shows what each piece read" {
  plan = joined_from([3, 3], [Piece.plain("A"), :fixed(""), Piece.plain("B")], :optional)
  expect listed(plan, ["1  23 ", "12 3  "])
    == ["id different values merged: 1|23>123 [0], 12|3>123 [1]"]
  expect listed(plan, ["1     ", "1  \0  "]).is_empty()
  expect listed(plan, ["1|    ", "1  |  "]) == ["id different values merged: 1||>1| [0, 1]"]
}

test "two blank old keys still differ" {
  var plan = towns()
  plan.new_fields[0].chain = [:replace(CodeTable { codes: Map.of_pairs([("", "0"), ("\0", "0")]) })]
  expect listed(plan, ["   Rabat   ", "\0  Safi    "])
    == ["(key) different keys become equal:    >0 [0], \0  >0 [1]"]
}

test "an old field with nothing to see isn't lost" {
  var plan = towns()
  plan.new_fields.truncate(1)
  expect listed(plan, ["001\0\0\0\0\0\0\0\0", "002\u{feff}       "]).is_empty()
}

table BlankChar  | text: Str {
  space          | " "
  tab            | "\t"
  no_break_space | "\u{a0}"
  nul            | "\0"
  delete         | "\x7f"
  high_control   | "\u{9f}"
  soft_hyphen    | "\u{ad}"
  joiner         | "\u{34f}"
  right_to_left  | "\u{200f}"
  hangul_filler  | "\u{3164}"
  byte_order     | "\u{feff}"
  tag            | "\u{e0001}"
}

table Plain      | step: Step {
  trim           | :trim
  capitals       | :capitals
  remove_accents | :remove_accents
  strip_zeros    | :strip_zeros
  pad_zeros      | :pad_zeros
  shorten        | :shorten
  date           | :date(DateRule { from: "YYYYMMDD", to: "DD/MM/YYYY" })
  amount         | :amount(AmountRule { old_places: 2, new_places: 1 })
}

type SmallWidth = Int where 1 <= it <= 12

test "without a table of codes, any blanks have just the problems that spaces have" (
  blanks: ([BlankChar; 4], [BlankChar; 4]),
  chain: List<Plain>,
  role: Role,
  width: SmallWidth,
  unit: room.Unit,
) {
  var plan = towns()
  plan.old_fields[1].width = 5
  plan.old_fields.push(OldField { name: "UNUSED", width: 5 })
  plan.new_fields[1].role = role
  plan.new_fields[1].room = Room { width, unit }
  plan.new_fields[1].chain = chain.map(each => each.step)

  // Each value begins with a space, since a field can't begin with a mark.
  samples: List<Text> = [("001", blanks.0), ("002", blanks.1)].map(((key, chars)) => {
    key + " {chars.map(char => char.text).join("")}".repeat(2)
  })

  found = find(plan, samples, Trial(plan, samples))
  expect found.map(problem => (problem.kind, problem.record_count))
    == if role is :optional { [] } else { [(:refused(:blank), 2)] }
}

test "zeros before a minus sign are listed, however the number is written" {
  var plan = joined_from([6], [Piece.plain("A")], :required)
  plan.new_fields[0].room.width = 9
  plan.new_fields[0].chain = [:pad_zeros]
  lines = ["\u{200f}-12  ", "-١٢   ", "\u{2212}12   ", "-12   ", "\u{200f}12   "]
  review = review_of(plan, lines)
  texts = review.trial.outcomes.map(outcome => {
    if outcome is :read(record) and record.cells[0] is :filled(value) { value.text } else { "" }
  })

  expect texts == ["000\u{200f}-12", "0000-١٢", "0000\u{2212}12", "-00000012", "0000\u{200f}12"]
  expect review.problems.map(
    each => (each.kind, each.examples.flat_map(example => example.records))
  ) == [(:lost(:zeros_misplaced), [0, 1, 2])]
  expect review.trial.converted == 5 and review.tallies.map(tally => tally.losing) == [3]
}
