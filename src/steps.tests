fn after(chain: [Step], text: Str, width: room.Width = 6) -> Value {
  run_chain(chain, text, Room { width })
}

test "steps run in order" {
  expect after([:trim, :pad_zeros], " 42 ") == Value { text: "000042" }
  expect after([:pad_zeros, :trim], " 42 ") == Value { text: "000 42" }
  expect after([:trim, :capitals], "\u{a0}Fès ") == Value { text: "FÈS" }
}

test "zeros" {
  expect after([:strip_zeros], "00120").text == "120"
  expect after([:strip_zeros], "000").text == "0"
  expect after([:strip_zeros], "00.5").text == "0.5"
  expect after([:pad_zeros], "1234567").text == "1234567"
  expect after([:pad_zeros], "é").text == "0000é"
  expect after([:pad_zeros], "   ").text == ""
}

test "removing accents is a loss, and leaves Arabic alone" {
  expect after([:remove_accents], each("Fès", "Fe\u{300}s"))
    == Value { text: "Fes", losses: [:accents_removed] }
  expect after([:remove_accents], "أكادير") == Value { text: "أكادير" }
  expect after([:remove_accents], "Salé أ").text == "Sale أ"
}

test "cutting off text is a loss, but cutting off padding isn't" {
  expect after([:shorten], "Tanger    ") == Value { text: "Tanger" }
  expect after([:shorten, :shorten], "Marrakech") == Value { text: "Marrak", losses: [:shortened] }
}
