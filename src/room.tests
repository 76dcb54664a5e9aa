test "a letter isn't split, in any script" {
  expect Room { width: 2 }.shorten("Fès") == "F"
  expect Room { width: 3 }.shorten("Fès") == "Fè"
  expect Room { width: 5 }.shorten("الرباط") == "ال"
  expect Room { width: 5 }.shorten("ⴰⴳⴰⴷⵉⵔ") == "ⴰ"
  expect Room { width: 1 }.shorten("فاس") == ""
}

test "a letter isn't parted from its marks" {
  expect Room { width: 2, unit: :chars }.shorten("Fe\u{300}s") == "F"
  expect Room { width: 3, unit: :chars }.shorten("مُحَمَّد") == "مُ"
}

test "a control character is cut off with a stray mark that follows it" {
  expect Room { width: 3, unit: :chars }.shorten("فم\u{200f}\u{64e}س") == "فم"
}

// Each piece is one whole character, whichever pieces are beside it.
table Piece | text: Str {
  latin     | "a"
  space     | " "
  accented  | "é"
  combined  | "e\u{301}"
  arabic    | "م"
  vowelled  | "م\u{64e}\u{651}"
  tifinagh  | "ⵣ"
  flag      | "🇲🇦"
  joined    | "👩\u{200d}💼"
}

type SmallWidth = Int where 1 <= it <= 40

test "shortening keeps as many whole characters as fit" (
  pieces: List<Piece>,
  width: SmallWidth,
  unit: Unit,
) {
  var expected = "", used = 0
  for piece in pieces {
    used += if unit is :bytes { piece.text.size } else { piece.text.char_count() }
    if used <= width { expected.add(piece.text) }
  }

  expect Room { width, unit }.shorten(pieces.map(piece => piece.text).join("")) == expected
}
