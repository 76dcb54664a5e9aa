// How values are written for people, on the screen and in the export.
import ./characters { needs_spelling_out }

// Spells out whatever couldn't be seen, or could disturb the text around it.
pub fn spelled_out(text: Str) -> Text {
  claim if needs_no_spelling_out(text) { result == text }

  var shown = ""
  for char in text.chars {
    invariant if needs_no_spelling_out(text) {
      needs_no_spelling_out(_rest) and shown + _rest == text
    }

    if needs_spelling_out(char) {
      shown.add("‹U+{Int(char).hex(4).upper_ascii()}›")
    } else {
      shown.push_char(char)
    }
  }

  shown
}

spec fn needs_no_spelling_out(text: Str) -> Bool {
  every char in text.chars { not needs_spelling_out(char) }
}

pub fn quoted(text: Str) -> Text {
  claim result == "\"" + spelled_out(text) + "\""

  "\"{spelled_out(text)}\""
}

// Records are numbered as the lines of samples.txt are.
pub fn record_numbers(positions: [Size], at_most: Size) -> Text {
  listed = positions.first_items(at_most).map(at => "#{at + 1}").join(" ")
  if positions.size > at_most { "{listed} +{positions.size - at_most}" } else { listed }
}

expect quoted("Fès\u{a0}\u{200f}\x1b ") == "\"Fès‹U+00A0›‹U+200F›‹U+001B› \""
expect record_numbers([0, 4], 2) == "#1 #5"
expect record_numbers([0, 4, 8, 9], 2) == "#1 #5 +2"
