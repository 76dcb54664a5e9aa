fn is_mark(code: Int) -> Bool {
  has_mark_at("{Char.of(u32(code)) else panic("it's a Char")}", 0)
}

test "the sets are as the table at the top of characters.stet says" {
  (char, expected): (Char, Str) = each(
    (' ', "yes no yes no no"),
    ('\u{a0}', "yes no yes yes no"),
    ('\t', "yes yes yes yes no"),
    ('\0', "no yes yes yes no"),
    ('\u{200f}', "no yes yes yes no"),
    ('\u{301}', "no no no no yes"),
  )

  text = "{char}"
  sets = [
    char.is_space(),
    is_invisible(char),
    looks_blank(text),
    needs_spelling_out(char),
    has_mark_at(text, 0),
  ]
  expect sets.map(is_in => if is_in { "yes" } else { "no" }).join(" ") == expected
}

// The claim on `Room.shorten` takes the library's word for what a mark is.
test "every accent and Arabic vowel mark counts as a mark, and no letter does" {
  for code in 0x300..=0x36f { expect is_mark(code) }
  for code in 0x64b..=0x65f { expect is_mark(code) }
  for code in 0x20..=0x17f { expect not is_mark(code) }
  for code in 0x621..=0x64a { expect not is_mark(code) }
}
