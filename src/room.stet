// How much text a field has room for.
import json { Json }
import unicode
import ./characters { has_mark_at }

pub const max_width = 9999

pub type Width = Int where 1 <= it <= max_width

// What a width counts: bytes of UTF-8, or Unicode code points, as a database's CHAR column does.
pub type Unit = bytes | chars

pub data Room is Json { width: Width, unit: Unit = :bytes }

pub Room is Shown {
  fn text(self) -> Text { "{@width} {@unit.name}" }
}

pub fn Room.measure(self, text: Str) -> Int {
  match @unit {
    :bytes => text.size
    :chars => text.char_count()
  }
}

pub fn Room.holds(self, text: Str) -> Bool {
  claim if @unit is :bytes { result == (text.size <= @width) }
  claim if @unit is :chars { result == (utf8_chars(text).size <= @width) }

  @measure(text) <= @width
}

// Spaces at the end of a fixed-width field aren't part of its value.
pub fn without_padding(text: Str) -> Str {
  claim text.starts_with(result) and every at in result.size..text.size { text[at] == ' ' }
  claim result.size == 0 or result[result.size - 1] != ' '

  text.trim_end_chars(" ")
}

// Returns as much of the text as fits. It's cut between the characters that a person sees, so a
// letter keeps its accents or its vowel marks, or goes with them.
pub fn Room.shorten(self, text: Str) -> Str {
  claim text.starts_with(result) and text.is_boundary(result.size)
  claim if @holds(text) { result == text }
  claim if @unit is :bytes { result.size <= @width }
  claim if @unit is :chars { result.char_count() <= @width }

  // What's cut off never begins with an accent or a vowel mark, unless nothing is kept.
  claim if result.size > 0 and text.decode_char(result.size) is some((next, _)) {
    unicode.category(next) is not :nonspacing_mark
  }

  if @holds(text) { return text }
  limit = match @unit {
    :bytes => @width
    :chars => text.first_chars(@width).size
  }

  // The library's claims say nothing of marks, so the one above rests on this loop. It runs only
  // for a stray mark after a control character, which Unicode counts as a grapheme of its own.
  var end = unicode.grapheme_start(text, limit)
  while end > 0 and has_mark_at(text, end) { end = unicode.grapheme_start(text, end - 1) }
  text[..end]
}
