// The pieces that a new field's source is made of.
import json { Json }
import ./characters { is_inside_character }
import ./room { Room, Unit, Width }
import ./steps { Step }
import ./wording { quoted }

// Positions count code points from 1, within one old field. Both ends are included.
pub data Part is Json { first: Width, last: Width } where first <= last, "a part can't be backwards"

pub Part is Shown {
  fn text(self) -> Text { "{@first}–{@last}" }
}

pub fn Part.text_in(self, old_value: Str) -> Str {
  claim if @last <= old_value.char_count() {
    utf8_chars(result) == utf8_chars(old_value)[@first - 1..@last]
  }

  through = old_value.first_chars(@last)
  start = through.first_chars(@first - 1).size
  proof utf8_chars_cut(old_value, through.size)
  proof utf8_chars_cut(through, start)
  through[start..]
}

pub fn Part.cuts_character(self, old_value: Str) -> Bool {
  is_inside_character(old_value, old_value.first_chars(@first - 1).size)
    or is_inside_character(old_value, old_value.first_chars(@last).size)
}

// A piece that reads an old field. It has none if that has been deleted, and no part if it reads it
// all.
pub data Reading {
  old_field: Text? = none,
  part: Part? = none,
  width: Width? = none,
  chain: List<Step> = [],
}

// The room that its own steps pad and shorten to. Nothing is refused for not fitting in it.
pub fn Reading.room(self, old_width: Width, unit: Unit) -> Room {
  length: Width = if @part is some(part) { part.last - part.first + 1 } else { old_width }
  Room { width: @width else length, unit }
}

pub fn Reading.is_plain(self) -> Bool { @part is none and @width is none and @chain.is_empty() }

pub fn Reading.text_in(self, old_value: Str) -> Str {
  if @part is some(part) { part.text_in(old_value) } else { old_value }
}

pub fn Reading.covers(self, position: Int) -> Bool {
  if @part is some(part) { part.first <= position <= part.last } else { true }
}

pub type Piece = reads(Reading) | fixed(Text)

// All of an old field, as it is.
pub fn Piece.plain(old_field: Text?) -> Piece { :reads(Reading { old_field }) }

pub fn Piece.old_field(self) -> read Text? {
  if self is :reads(reading) { reading.old_field } else { none }
}

pub fn Piece.chain(self) -> [Step] {
  if self is :reads(reading) { reading.chain } else { [] }
}

pub fn Piece.has_source(self) -> Bool { self is :fixed(_) or @old_field() is not none }

pub fn Piece.description(self) -> Text {
  match self {
    :reads(reading) => {
      name = reading.old_field else "none"
      if reading.part is some(part) { "{name} {part}" } else { name }
    }
    :fixed(text) => quoted(text)
  }
}
