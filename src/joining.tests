import ./dates { DateRule }
import ./examples { joined_from, part_of }
import ./records { Cell }

fn cell(plan: Mapping, line: Str) -> Cell {
  :read(record) = records.convert(plan, line) else panic("it's readable")
  record.cells[0]
}

fn filled(text: Str) -> Cell { :filled(Value { text }) }

const a = Piece.plain("A")
const b = Piece.plain("B")

test "among several pieces, old values lose their padding, and fixed text is kept exactly" {
  plan = joined_from([3, 2], [:fixed(" "), a, :fixed(" - "), b])
  expect cell(plan, " 1 2 ") == filled("  1 - 2")
}

test "a lone piece keeps its padding, and is passed on even if it's blank" {
  plan = joined_from([3], [a])
  value = each("1  ", "\0  ")
  expect join(plan, plan.new_fields[0], [value]).text == value
}

test "a blank piece adds nothing, and only blanks give nothing, fixed text and all" {
  plan = joined_from([2, 2], [:fixed("+"), a, :fixed("/"), b], :optional)
  expect cell(plan, "\0\u{200f}12") == filled("+/12")
  expect cell(plan, "\0\0  ") == filled("")
  expect cell(joined_from([2], [:fixed("+"), a]), "  ")
    == :refused(Refused { reason: :blank, at: "" })
}

test "only fixed text gives that text, whatever the record has" {
  plan =
    joined_from([2], if each(true, false) { [:fixed("MA")] } else { [:fixed("M"), :fixed("A")] })
  expect cell(plan, each("12", "  ")) == filled("MA")
}

test "one piece with no source leaves its field with none" {
  plan = joined_from([2], [a, Piece.plain(none)])
  expect cell(plan, "12") == :refused(Refused { reason: :no_source, at: "" })
}

test "a date can be joined from its day, month and year" {
  var plan = joined_from([2, 2, 2], [a, b, Piece.plain("C")], :optional)
  plan.new_fields[0].chain = [
    :date(DateRule { from: "DDMMYY", to: "YYYY-MM-DD", first_year: 1950 }),
  ]
  expect cell(plan, "150362") == filled("1962-03-15")
  expect cell(plan, "15  62") == :refused(Refused { reason: :bad_date, at: "1562" })
  expect cell(plan, "  \0\0  ") == filled("")
}

test "a part counts characters from 1, has both its ends, and may overlap another" {
  plan = joined_from([1, 4], [part_of("B", 2, 4), part_of("B", 1, 2)])
  expect cell(plan, "xفès!") == filled("ès!فè")
}

test "a part can't begin or end between a letter and its marks" {
  line = "e\u{301}x"
  expect cell(joined_from([3], [part_of("A", 1, 2)]), line) == filled("e\u{301}")
  expect cell(joined_from([3], [part_of("A", 3, 3)]), line) == filled("x")
  expect cell(joined_from([3], [part_of("A", 1, 1)]), line)
    == :refused(Refused { reason: :cuts_character, at: "e" })
  expect cell(joined_from([3], [part_of("A", 2, 3)]), line)
    == :refused(Refused { reason: :cuts_character, at: "\u{301}x" })
}
