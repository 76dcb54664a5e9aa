import ./amounts { AmountRule }
import ./codes { CodeTable }
import ./examples { filled, joined_from, part_of, towns }
import ./room { Room }
import ./steps { Step }

test "a line is split by characters, and loses its padding" {
  expect convert(towns(), "001Fès     ") == :read(Record {
    old_values: ["001", "Fès     "],
    cells: [filled("001"), filled("Fès")],
    key_change: KeyChange { old_key: ["001"], new_key: ["001"] },
  })
}

test "a line of the wrong length is unreadable" {
  line = each("", "001Fès", "001Fès      ")
  expect convert(towns(), line) == :unreadable(:wrong_length(line.char_count()))
}

test "an old field can't end between a letter and its accent" {
  expect convert(towns(), "00e\u{301}Rabat  ") == :unreadable(:split_character("CODE"))
}

table Symbol | text: Str  | is_mark: Bool | takes_marks: Bool {
  latin      | "e"        | false         | true
  arabic     | "س"        | false         | true
  space      | " "        | false         | false
  no_break   | "\u{a0}"   | false         | false
  wide_space | "\u{3000}" | false         | false
  tab        | "\t"       | false         | false
  nul        | "\0"       | false         | false
  direction  | "\u{200f}" | false         | false
  accent     | "\u{301}"  | true          | true
  kasra      | "\u{650}"  | true          | true
  non_joiner | "\u{200c}" | true          | true
  joiner     | "\u{200d}" | true          | true
}

test "a field or a part may end anywhere, but between a mark and what it belongs to" {
  (first, before, after) = (each(Symbol.all), each(Symbol.all), each(Symbol.all))
  line = "{first.text}{before.text}{after.text}"
  may_cut = not (before.takes_marks and after.is_mark)
  expect (convert(joined_from([2, 1], []), line) is :read(_)) == may_cut

  for part in [part_of("A", 1, 2), part_of("A", 3, 3)] {
    :read(record) = convert(joined_from([3], [part], :optional), line) else panic("it fits")
    expect (record.cells[0] is :filled(_)) == may_cut
  }
}

test "Arabic that fits as characters may be too long as bytes" {
  in_chars = NewField { name: "name", room: Room { width: 5, unit: :chars } }
  expect fill(in_chars, "فاس") == filled("فاس")
  expect fill(NewField { ..in_chars, room: Room { width: 5 } }, "فاس")
    == :refused(Refused { reason: :too_long, at: "فاس" })
}

test "only an optional field may be blank" {
  field = NewField { name: "name", room: Room { width: 5 }, role: each(:key, :required) }
  expect fill(field, each("  ", "\u{a0}")) is :refused(Refused { reason: :blank, .. })
  expect fill(NewField { ..field, role: :optional }, "  ") == filled("")
}

test "a key or a required field with nothing to see is refused as blank" {
  key = NewField { name: "id", room: Room { width: 5 }, role: :key, chain: [:trim] }
  expect fill(key, each("\0\0\0\0", "\u{200f}   ")) is :refused(Refused { reason: :blank, .. })
  expect fill(key, "0417") == filled("0417") and fill(key, "41\0\0") == filled("41\0\0")
  padded = NewField { ..key, role: :required, chain: [:pad_zeros] }
  expect fill(padded, "\0\0\0\0") is :refused(Refused { reason: :blank, .. })
}

test "an optional field with nothing to see comes out empty, with no loss" {
  field = NewField { name: "note", room: Room { width: 3 }, role: :optional }
  expect fill(field, "\0".repeat(6)) == filled("")
  expect fill(NewField { ..field, chain: [:shorten] }, "\0".repeat(6)) == filled("")

  // This mark is among the accents, but can't be seen.
  expect fill(NewField { ..field, chain: [:remove_accents] }, "\u{34f}") == filled("")
}

test "shortening a value until nothing can be seen is still a loss" {
  field = NewField { name: "note", room: Room { width: 3 }, role: :optional, chain: [:shorten] }
  expect fill(field, "\u{200f}فاس") == :filled(Value { text: "", losses: [:shortened] })
}

test "the blank code matches a space, but not a NUL" {
  lookup = CodeTable { codes: Map.of_pairs([("", "NONE")]) }
  field = NewField { name: "kind", room: Room { width: 5 }, chain: [:replace(lookup)] }
  expect fill(field, " ") == filled("NONE")
  expect fill(field, "\0") == :refused(Refused { reason: :unknown_code, at: "\0" })
}

test "a field with no source is refused, and the others are still tried" {
  var unfinished = towns()
  unfinished.new_fields[0].pieces = []
  :read(record) = convert(unfinished, "001Rabat   ") else panic("it's readable")
  expect record.cells == [Cell.refused(Refused { reason: :no_source, at: "" }), filled("Rabat")]
}

test "a value that grows again after it's shortened is refused" {
  field = NewField {
    name: "name",
    room: Room { width: 2, unit: :chars },
    chain: [:shorten, :capitals],
  }

  expect fill(field, "aßc") == :refused(Refused { reason: :too_long, at: "ASS" })
}

test "an unknown code is refused even in an optional field" {
  field = NewField {
    name: "kind",
    room: Room { width: 5 },
    role: :optional,
    chain: [:replace(CodeTable {})],
  }

  expect fill(field, "X ") == :refused(Refused { reason: :unknown_code, at: "X" })
}

fn padded_amount(old_value: Str, width: room.Width) -> Cell {
  amount = AmountRule { old_places: 2, new_places: 2 }
  field = NewField { name: "limit", room: Room { width }, chain: [:amount(amount), :pad_zeros] }
  fill(field, old_value)
}

test "a padded amount keeps its sign in front" {
  expect padded_amount("-001250", 9) == filled("-00012.50")
  expect padded_amount("0001250", 9) == filled("000012.50")
  expect padded_amount("-000000", 9) == filled("000000.00")
  expect padded_amount("-001250", 6) == filled("-12.50")
  expect padded_amount("-001250", 5) == :refused(Refused { reason: :too_long, at: "-12.50" })
}

table Sign | text: Str {
  unsigned | ""
  minus    | "-"
  plus     | "+"
}

table Harmless   | step: Step {
  trim           | :trim
  capitals       | :capitals
  remove_accents | :remove_accents
  strip_zeros    | :strip_zeros
  pad_zeros      | :pad_zeros
}

type Few = Int where 0 <= it <= 4

type Digits = whole(u16) | with_point(u16) | mixed(u16, u8) | fraction(u8)

data Number { indent: Few, sign: Sign, zeros: Few, digits: Digits, spaces: Few }

// The library's parser says what each text is worth.
test "steps that report no loss leave a number the same number" (
  number: Number,
  chain: List<Harmless>,
  spare_width: Few,
  unit: room.Unit,
) {
  digits = match number.digits {
    :whole(whole) => "{whole}"
    :with_point(whole) => "{whole}."
    :mixed(whole, fraction) => "{whole}.{fraction}"
    :fraction(fraction) => ".{fraction}"
  }

  text = "{number.sign.text}{"0".repeat(number.zeros)}{digits}"
  field = NewField {
    name: "limit",
    room: Room { width: number.indent + text.size + spare_width, unit },
    chain: chain.map(each => each.step),
  }

  old_value = " ".repeat(number.indent) + text + " ".repeat(number.spaces)
  :filled(value) = fill(field, old_value) else panic("it fits")
  expect value.text.trim().to_float() == (text.to_float() else panic("it's a number"))
  expect value.losses.is_empty()
  expect not value.text.starts_with(" ") or chain.all(each => each is :capitals | :remove_accents)
}
