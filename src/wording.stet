// How values are written for people, on the screen and in the export.
import unicode

// Spells out whatever couldn't be seen, or could disturb the text around it.
pub fn visible(text: Str) -> Text {
  claim if is_all_visible(text) { result == text }

  var shown = ""
  for char in text.chars {
    invariant if is_all_visible(text) { is_all_visible(_rest) and shown + _rest == text }

    if is_hidden(char) {
      shown.add("‹U+{Int(char).hex(4).upper_ascii()}›")
    } else {
      shown.push_char(char)
    }
  }

  shown
}

spec fn is_all_visible(text: Str) -> Bool {
  every char in text.chars { not is_hidden(char) }
}

fn is_hidden(char: Char) -> Bool {
  char.is_unsafe_to_print()
    or unicode.is_default_ignorable(char)
    or (char.is_space() and char != ' ')
}

pub fn quoted(text: Str) -> Text {
  claim result == "\"" + visible(text) + "\""

  "\"{visible(text)}\""
}

// Records are numbered as the lines of samples.txt are.
pub fn record_numbers(positions: [Size], at_most: Size) -> Text {
  listed = positions.first_items(at_most).map(at => "#{at + 1}").join(" ")
  if positions.size > at_most { "{listed} +{positions.size - at_most}" } else { listed }
}

expect quoted("Fès\u{a0}\u{200f}\x1b ") == "\"Fès‹U+00A0›‹U+200F›‹U+001B› \""
expect record_numbers([0, 4], 2) == "#1 #5"
expect record_numbers([0, 4, 8, 9], 2) == "#1 #5 +2"
