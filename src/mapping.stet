// The old layout, the new layout, and where each new field gets its value.
import json { Json }
import ./piece_rules { are_parts_inside, is_read_at, is_saved_as }
import ./pieces { Part, Piece, Reading }
import ./room { Room, Width }
import ./steps { Step }

// This is the library's narrower test, and not `looks_blank` as in the forms. It's applied to every
// mapping.json that's opened, and one from before the forms were stricter has to go on opening.
pub type Name = Text where not it.is_blank(), "can't be blank"

// The old fields follow each other with no gaps, so a field's position comes from the widths.
pub data OldField { name: Name, width: Width, is_key: Bool = false }

// A key can't be blank either.
pub type Role = key | required | optional

pub data NewField {
  name: Name,
  room: Room,
  role: Role = :required,
  pieces: List<Piece> = [],
  chain: List<Step> = [],
}

// A plain source is written as just its name, as it was before there were pieces. An approval's
// fingerprint has this JSON, so writing it another way would withdraw approvals.
pub data SavedField {
  name: Name,
  room: Room,
  role: Role = :required,
  source: Text? = none,
  pieces: List<Piece>? = none,
  chain: List<Step> = [],
}

pub NewField is StandIn {
  is_lossless = true
  rejection = "can't have both a source and pieces"

  fn stand_in(self) -> SavedField {
    source = @plain_source()
    pieces: List<Piece>? = if source is none and not @pieces.is_empty() { @pieces } else { none }
    SavedField { name: @name, room: @room, role: @role, source, pieces, chain: @chain }
  }

  fn from_stand_in(take saved: SavedField) -> NewField? {
    SavedField { name, room, role, source, pieces, chain } = take saved
    if source is none {
      return NewField { name, room, role, pieces: pieces else [], chain }
    }

    if pieces is not none { return none }
    NewField { name, room, role, pieces: [Piece.plain(source)], chain }
  }
}

// Returns the old field's name, if the source is just all of that field, as it is.
pub fn NewField.plain_source(self) -> Text? {
  if @pieces is [:reads(lone)] and lone.is_plain() { lone.old_field } else { none }
}

pub fn NewField.has_source(self) -> Bool {
  not @pieces.is_empty() and @pieces.all(piece => piece.has_source())
}

pub fn NewField.reads(self, old_field: Str) -> Bool {
  @pieces.any(piece => piece.old_field() == old_field)
}

// The steps of the piece at this position, or else its own.
pub fn NewField.chain_of(self, piece: Size?) -> [Step] {
  if piece is some(at) { @pieces[at].chain() } else { @chain }
}

// Its pieces' steps, and then its own.
pub fn NewField.all_steps(self) -> List<Step> {
  claim every step in @chain {
    any each in result { identical(each, step) }
  }

  claim every piece in @pieces {
    if piece is :reads(reading) {
      every step in reading.chain {
        any each in result { identical(each, step) }
      }
    }
  }

  claim every each in result {
    (any step in @chain { identical(each, step) }) or any piece in @pieces {
      any step in piece.chain() { identical(each, step) }
    }
  }

  @pieces.flat_map(piece => piece.chain()) + @chain
}

pub fn NewField.source_description(self) -> Text {
  if @pieces.is_empty() { "none" } else { @pieces.map(piece => piece.description()).join(" + ") }
}

pub data Mapping { title: Text, old_fields: List<OldField> = [], new_fields: List<NewField> = [] }
  where are_distinct(old_fields.map(field => field.name)), "two old fields have the same name",
    are_distinct(new_fields.map(field => field.name)), "two new fields have the same name",
    has_sources(old_fields, new_fields), "a source isn't one of the old fields"

pub Mapping is Json

// This has the same JSON as its Mapping. The fingerprint uses it because the library proves nothing
// about the JSON of a stand-in that holds a Map.
pub data SavedMapping { title: Text, old_fields: List<OldField>, new_fields: List<SavedField> }

pub SavedMapping is Json

pub fn Mapping.saved(self) -> SavedMapping {
  claim is_saved_as(self, result)

  new_fields = @new_fields.map(field => field.stand_in())
  SavedMapping { title: @title, old_fields: @old_fields, new_fields }
}

fn are_distinct(names: [Text]) -> Bool { Set.of(names).size == names.size }

fn has_sources(old_fields: [OldField], new_fields: [NewField]) -> Bool {
  new_fields.all(field => field.pieces.all(piece => {
    piece.old_field() is none or old_fields.any(each => each.name == piece.old_field())
  }))
}

// Returns the position of the old field that a piece reads.
pub fn Mapping.source_index(self, reading: Reading) -> Size? {
  claim every at, each in @old_fields { (result == at) == (reading.old_field == each.name) }
  claim if result is some(at) { at < @old_fields.size }

  @old_fields.find_where(each => each.name == reading.old_field)
}

// Returns none if the piece has no source.
pub fn Mapping.piece_room(self, field: NewField, reading: Reading) -> Room? {
  reading.room(@old_fields[try @source_index(reading)].width, field.room.unit)
}

// Returns a part that goes past the end of its old field, if there is one.
pub fn Mapping.stray_part(self) -> StrayPart? {
  claim (result is none) == are_parts_inside(self)

  for field in @new_fields {
    for piece in field.pieces {
      if piece is :reads(reading)
          and reading.part is some(part)
          and @source_index(reading) is some(at)
          and part.last > @old_fields[at].width {
        return StrayPart { new_field: field.name, old_field: @old_fields[at], part }
      }
    }
  }

  none
}

pub data StrayPart { new_field: Text, old_field: OldField, part: Part }

pub fn StrayPart.explanation(self) -> Text {
  "{@new_field} reads {@old_field.name} {@part}, which doesn't fit in a width of {@old_field.width}"
}

// Returns each unbroken stretch of the old field that no new field reads, in order.
pub fn Mapping.unread_parts(self, field: OldField) -> List<Part> {
  claim every position in 1..field.width + 1 {
    is_read_at(self, field.name, position)
      != any part in result { part.first <= position <= part.last }
  }

  claim every part in result { part.last <= field.width }
  claim every i in 1..result.size { result[i - 1].last + 1 < result[i].first }

  var parts = List<Part>()
  for position in 1..field.width + 1 {
    invariant every part in parts { part.last < position }

    // Each position that's done is either read or in a part, and never both.
    invariant every done in 1..position {
      is_read_at(self, field.name, done) != any part in parts { part.first <= done <= part.last }
    }

    if @is_read(field.name, position) { continue }
    if edit parts.last() is some(part) and part.last == position - 1 {
      part.last = position
    } else {
      parts.push(Part { first: position, last: position })
    }
  }

  parts
}

fn Mapping.is_read(self, old_field: Str, position: Int) -> Bool {
  claim result == is_read_at(self, old_field, position)

  @new_fields.any(field => field.pieces.any(piece => {
    piece is :reads(reading) and reading.old_field == old_field and reading.covers(position)
  }))
}

pub fn Mapping.has_keys(self) -> Bool {
  @old_fields.any(field => field.is_key) and @new_fields.any(field => field.role is :key)
}

pub fn Mapping.old_length(self) -> Int { @old_fields.sum(field => field.width) }

// Changes or removes an old field. The pieces that read it follow it, or are left with no source.
pub fn Mapping.replace_old_field(edit self, at: Size, replacement: OldField?) {
  var old_fields = copy @old_fields, new_fields = copy @new_fields
  for edit field in new_fields {
    for edit piece in field.pieces {
      if edit piece is :reads(reading) and reading.old_field == @old_fields[at].name {
        reading.old_field = replacement?.name
      }
    }
  }

  if replacement is some(field) { old_fields[at] = field } else { _ = old_fields.remove(at) }
  self = Mapping { title: @title, old_fields, new_fields }
}
