import ./codes { CodeTable }
import ./dates { DateRule }
import ./examples { filled, joined_from, part_of, with_steps }
import ./pieces { Part }
import ./records { Cell }

fn cell(plan: Mapping, line: Str) -> Cell {
  :read(record) = records.convert(plan, line) else panic("it's readable")
  record.cells[0]
}

const a = Piece.plain("A")
const b = Piece.plain("B")

test "among several pieces, old values lose their padding, and fixed text is kept exactly" {
  plan = joined_from([3, 2], [:fixed(" "), a, :fixed(" - "), b])
  expect cell(plan, " 1 2 ") == filled("  1 - 2")
}

test "a lone piece keeps its padding, and is passed on even if it's blank" {
  plan = joined_from([3], [a])
  value = each("1  ", "\0  ")
  expect join(plan, plan.new_fields[0], [value]).text == value
}

test "a blank piece adds nothing, and only blanks give nothing, fixed text and all" {
  plan = joined_from([2, 2], [:fixed("+"), a, :fixed("/"), b], :optional)
  expect cell(plan, "\0\u{200f}12") == filled("+/12")
  expect cell(plan, "\0\0  ") == filled("")
  expect cell(joined_from([2], [:fixed("+"), a]), "  ")
    == :refused(Refused { reason: :blank, at: "" })
}

test "only fixed text gives that text, whatever the record has" {
  plan =
    joined_from([2], if each(true, false) { [:fixed("MA")] } else { [:fixed("M"), :fixed("A")] })
  expect cell(plan, each("12", "  ")) == filled("MA")
}

test "one piece with no source leaves its field with none" {
  plan = joined_from([2], [a, Piece.plain(none)])
  expect cell(plan, "12") == :refused(Refused { reason: :no_source, at: "" })
}

test "a date can be joined from its day, month and year" {
  var plan = joined_from([2, 2, 2], [a, b, Piece.plain("C")], :optional)
  plan.new_fields[0].chain = [
    :date(DateRule { from: "DDMMYY", to: "YYYY-MM-DD", first_year: 1950 }),
  ]
  expect cell(plan, "150362") == filled("1962-03-15")
  expect cell(plan, "15  62") == :refused(Refused { reason: :bad_date, at: "1562" })
  expect cell(plan, "  \0\0  ") == filled("")
}

test "a part counts characters from 1, has both its ends, and may overlap another" {
  plan = joined_from([1, 4], [part_of("B", 2, 4), part_of("B", 1, 2)])
  expect cell(plan, "xفès!") == filled("ès!فè")
}

test "a part can't begin or end between a letter and its marks" {
  line = "e\u{301}x"
  expect cell(joined_from([3], [part_of("A", 1, 2)]), line) == filled("e\u{301}")
  expect cell(joined_from([3], [part_of("A", 3, 3)]), line) == filled("x")
  expect cell(joined_from([3], [part_of("A", 1, 1)]), line)
    == :refused(Refused { reason: :cuts_character, at: "e" })
  expect cell(joined_from([3], [part_of("A", 2, 3)]), line)
    == :refused(Refused { reason: :cuts_character, at: "\u{301}x" })
}

test "a part may end or begin directly after white space, even before a mark" {
  line = "41 \u{650}سل"
  expect cell(joined_from([6], [part_of("A", 1, 3)]), line) == filled("41")
  expect cell(joined_from([6], [part_of("A", 4, 6)]), line) == filled("\u{650}سل")
}

test "a piece is padded to its own width, or else to the number of characters that it reads" {
  expect cell(joined_from([2, 4], [a, with_steps("B", [:pad_zeros])]), "07 417") == filled("070417")
  expect cell(joined_from([2, 4], [a, with_steps("B", [:pad_zeros], 6)]), "07 417")
    == filled("07000417")
  part = Reading { old_field: "A", part: Part { first: 2, last: 4 }, chain: [:pad_zeros] }
  expect cell(joined_from([5], [:reads(part)]), "9  79") == filled("007")
}

test "a piece's width is in its field's unit, and only its own steps use it" {
  var plan = joined_from([3], [with_steps("A", [:shorten])])
  expect cell(plan, "فاس") == :filled(Value { text: "ف", losses: [:shortened] })
  plan.new_fields[0].room.unit = :chars
  expect cell(plan, "فاس") == filled("فاس")
  expect cell(joined_from([3], [with_steps("A", [:trim], 1)]), "123") == filled("123")
}

test "the first piece that's refused gives its reason, even in an optional field" {
  (unknown, cut) = (with_steps("A", [:replace(CodeTable {})]), part_of("B", 1, 1))
  expect cell(joined_from([1, 2], [unknown, cut], :optional), " e\u{301}")
    == :refused(Refused { reason: :unknown_code, at: "" })
  expect cell(joined_from([1, 2], [cut, unknown], :optional), " e\u{301}")
    == :refused(Refused { reason: :cuts_character, at: "e" })
  expect cell(joined_from([1, 2], [unknown, Piece.plain(none)]), "123")
    == :refused(Refused { reason: :no_source, at: "" })
}

test "a piece's losses are its field's, and each kind is there once" {
  var plan = joined_from(
    [3, 3],
    [with_steps("A", [:shorten], 2), with_steps("B", [:remove_accents, :shorten], 2)],
  )
  plan.new_fields[0].room.width = 3
  plan.new_fields[0].chain = [:shorten]
  expect cell(plan, "123été")
    == :filled(Value { text: "12e", losses: [:shortened, :accents_removed] })
}

test "a piece that ends up blank still reports what it lost" {
  plan = joined_from(
    [1],
    [:fixed("+"), with_steps("A", [:replace(CodeTable { default: "" })])],
    :optional,
  )
  expect cell(plan, "1") == :filled(Value { text: "", losses: [:defaulted] })
}

test "a piece's table can give a blank something to show" {
  lookup = CodeTable { codes: Map.of_pairs([("", "0")]) }
  expect cell(joined_from([1], [:fixed("+"), with_steps("A", [:replace(lookup)])]), " ")
    == filled("+0")
}
