fn after(chain: [Step], text: Str, width: room.Width = 6) -> Value {
  run_chain(chain, text, Room { width })
}

test "steps run in order" {
  expect after([:trim, :pad_zeros], " 4A ") == Value { text: "00004A" }
  expect after([:pad_zeros, :trim], " 4A ") == Value { text: "000 4A", losses: [:zeros_misplaced] }
  expect after([:trim, :capitals], "\u{a0}Fès ") == Value { text: "FÈS" }
}

test "zeros are stripped down to one digit, and pad a value that isn't blank to its width" {
  expect after([:strip_zeros], "00120").text == "120"
  expect after([:strip_zeros], "000").text == "0"
  expect after([:strip_zeros], "00.5").text == "0.5"
  expect after([:pad_zeros], "1234567").text == "1234567"
  expect after([:pad_zeros], "é").text == "0000é"
  expect after([:pad_zeros], "   ").text == ""
}

test "zeros are padded after a sign, which counts towards the width" {
  expect after([:trim, :pad_zeros], " -125", 8).text == "-0000125"
  expect after([:trim, :pad_zeros], " +125", 8).text == "+0000125"
  expect after([:pad_zeros], "-1A  ").text == "-0001A"
}

test "zeros are stripped from after a sign" {
  expect after([:strip_zeros], "-0125").text == "-125"
  expect after([:strip_zeros], "+0125").text == "+125"
  expect after([:strip_zeros], "-0000").text == "-0"
  expect after([:strip_zeros], "-00.5").text == "-0.5"
}

test "padding drops the spaces in front of a number, and keeps its sign in front" {
  expect after([:pad_zeros], " 42") == Value { text: "000042" }
  expect after([:pad_zeros], "  -125") == Value { text: "-00125" }
  expect after([:pad_zeros], "-.5") == Value { text: "-000.5" }
  expect after([:pad_zeros], " +.5") == Value { text: "+000.5" }
  expect after([:pad_zeros], ".5") == Value { text: "0000.5" }
  expect after([:pad_zeros], " 5. ") == Value { text: "00005." }
  expect after([:pad_zeros], "    42", 3) == Value { text: "042" }
  expect after([:pad_zeros], " 1234", 3) == Value { text: "1234" }
  expect after([:pad_zeros], "- 42") == Value { text: "00- 42", losses: [:zeros_misplaced] }
  expect after([:pad_zeros], " 12A") == Value { text: "00 12A", losses: [:zeros_misplaced] }
}

test "stripping drops the spaces in front of a number, and of nothing else" {
  expect after([:strip_zeros], "  0042", 8) == Value { text: "42" }
  expect after([:strip_zeros], " -00.5", 8) == Value { text: "-0.5" }
  expect after([:strip_zeros], " 42", 8) == Value { text: "42" }
  text = each("-.5", " 00A", " 00.1.2", " 00 1", "\u{a0}007", " .")
  expect after([:strip_zeros], text, 8) == Value { text }
}

test "outside a number, a - or + is a sign only at the very start, and directly before a digit" {
  expect after([:trim, :pad_zeros], "  -AB", 8).text == "00000-AB"
  text = each("-", "+", "-.", "-.5A", "--01", "- 01", " -01A", "1-02")
  expect after([:pad_zeros], text).text == text.pad_start(6, '0')
  expect after([:strip_zeros], text).text == text
}

test "zeros before a space or sign in text with a digit are reported, and no others are" {
  expect after([:pad_zeros], each(" 4 2", " -12A", "-.5.", "+ 12", "\u{a0}7")).losses
    == [:zeros_misplaced]
  expect after([:pad_zeros], each("42 ", "-12", ".5", "-AB", "1-2", "    42", "  ")).losses
    .is_empty()
}

type Look = digit | space | sign | invisible | other

table Symbol   | text: Str  | look: Look {
  latin_digit  | "1"        | :digit
  arabic_digit | "١"        | :digit
  wide_digit   | "\u{ff11}" | :digit
  space        | " "        | :space
  no_break     | "\u{a0}"   | :space
  tab          | "\t"       | :space
  hyphen       | "-"        | :sign
  plus         | "+"        | :sign
  minus        | "\u{2212}" | :sign
  nul          | "\0"       | :invisible
  direction    | "\u{200f}" | :invisible
  joiner       | "\u{200d}" | :invisible
  letter       | "A"        | :other
  square       | "²"        | :other
}

// This reads the padded value as a person would. No symbol is a zero, so any are the padding's.
test "a loss is reported just if a space or sign is seen after the zeros, and there's a digit" {
  symbols = [each(Symbol.all), each(Symbol.all), each(Symbol.all)]
  padded = after([:pad_zeros], symbols.map(symbol => symbol.text).join(""), each(1, 12))
  (_, after_zeros) = padded.text.cut_last('0')
  looks = (after_zeros else "").chars.map(char => {
    (Symbol.all.first_where(symbol => symbol.text == "{char}") else panic("it was there")).look
  })

  is_spoiled =
    looks.first_where(look => look is not :invisible) is some(:space | :sign) and looks.has(:digit)
  expect padded.losses == if is_spoiled { [:zeros_misplaced] } else { [] }
}

test "removing accents is a loss, and leaves Arabic alone" {
  expect after([:remove_accents], each("Fès", "Fe\u{300}s"))
    == Value { text: "Fes", losses: [:accents_removed] }
  expect after([:remove_accents], "أكادير") == Value { text: "أكادير" }
  expect after([:remove_accents], "Salé أ").text == "Sale أ"
}

test "cutting off text is a loss, but cutting off padding isn't" {
  expect after([:shorten], "Tanger    ") == Value { text: "Tanger" }
  expect after([:shorten, :shorten], "Marrakech") == Value { text: "Marrak", losses: [:shortened] }
}

test "a date or an amount may be padded or blank, but not wrong" {
  date = Step.date(DateRule { from: "YYYYMMDD", to: "DD/MM/YYYY" })
  amount = Step.amount(AmountRule { old_places: 2, new_places: 1 })
  expect after([date], "19560302  ").text == "02/03/1956"
  expect after([amount], "  125") == Value { text: "1.2", losses: [:decimals_cut] }
  expect after([each(date, amount)], "   ") == Value { text: "" }
  expect after([:trim, date], " 1956") fails Refused { reason: :bad_date, at: "1956" }
  expect after([amount], "N/A") fails Refused { reason: :bad_amount, at: "N/A" }
}

const statuses: Map<Text, Text> = Map.of_pairs([("A", "OPEN"), ("F", "CLOSED")])

test "a code is replaced once, whatever its padding" {
  expect after([:replace(CodeTable { codes: statuses })], "F  ") == Value { text: "CLOSED" }
  swapped = CodeTable { codes: Map.of_pairs([("A", "B"), ("B", "A")]) }
  expect after([:replace(swapped)], "A").text == "B"
}

test "an unknown code is refused, even a blank or a near miss" {
  code = each("X", "", "a", " A")
  expect after([:replace(CodeTable { codes: statuses })], code) fails Refused {
    reason: :unknown_code,
    ..,
  }
}

test "a default is used only for unknown codes, and is reported" {
  step = Step.replace(CodeTable { codes: statuses, default: "OTHER" })
  expect after([step, :trim], "X") == Value { text: "OTHER", losses: [:defaulted] }
  expect after([step], "A") == Value { text: "OPEN" }
}
