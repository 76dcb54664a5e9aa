// How much text a field has room for.
import json { Json }

pub const max_width = 9999

pub type Width = Int where 1 <= it <= max_width

// What a width counts: bytes of UTF-8, or Unicode code points, as a database's CHAR column does.
pub type Unit = bytes | chars

pub data Room is Json { width: Width, unit: Unit = :bytes }

pub Room is Shown {
  fn text(self) -> Text { "{@width} {@unit.name}" }
}

pub fn Room.holds(self, text: Str) -> Bool {
  match @unit {
    :bytes => text.size <= @width
    :chars => text.char_count() <= @width
  }
}

// Spaces at the end of a fixed-width field aren't part of its value.
pub fn without_padding(text: Str) -> Str { text.trim_end_chars(" ") }
