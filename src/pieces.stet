// The pieces that a new field's source is made of.
import ./wording { quoted }

// What a piece reads. It has no old field if that has been deleted.
pub data Reading { old_field: Text? = none }

pub type Piece = reads(Reading) | fixed(Text)

// All of an old field, as it is.
pub fn Piece.plain(old_field: Text?) -> Piece { :reads(Reading { old_field }) }

pub fn Piece.old_field(self) -> read Text? {
  if self is :reads(reading) { reading.old_field } else { none }
}

pub fn Piece.has_source(self) -> Bool { self is :fixed(_) or @old_field() is not none }

pub fn Piece.description(self) -> Text {
  match self {
    :reads(reading) => reading.old_field else "none"
    :fixed(text) => quoted(text)
  }
}
