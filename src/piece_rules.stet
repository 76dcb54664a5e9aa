// The terms that the claims about pieces use. Only proofs are here.
import ./mapping { Mapping, NewField, OldField, SavedField, SavedMapping }
import ./pieces { Piece, Reading }
import ./room { Room }
import ./values { Loss, Value }

// A piece's width is its own, or else the number of characters that it reads.
pub spec fn room_of(reading: Reading, source: OldField, field: NewField) -> Room {
  match (reading.width, reading.part) {
    (some(width), _) => Room { ..field.room, width }
    (none, some(part)) => Room { ..field.room, width: part.last - part.first + 1 }
    (none, none) => Room { ..field.room, width: source.width }
  }
}

// It has what the pieces gave, in order, unless some read and all of those gave nothing. It has
// just their losses.
pub spec fn is_joined(pieces: [Piece], given: [Value], joined: Value) -> Bool {
  has_nothing = (any piece in pieces { piece is :reads(_) }) and every at, value in given {
    pieces.get(at) is not some(:reads(_)) or value.text.size == 0
  }

  (if has_nothing {
    joined.text.size == 0
  } else {
    joined.text == given.flat_map(each => each.text.bytes)
  })
    and every loss: Loss {
      joined.losses.has(loss) == any value in given { value.losses.has(loss) }
    }
}

// A piece of some new field reads this position of the old field.
pub spec fn is_read_at(plan: Mapping, old_field: Str, position: Int) -> Bool {
  any field in plan.new_fields {
    any piece in field.pieces {
      piece is :reads(reading) and reading.old_field == old_field and match reading.part {
        some(part) => part.first <= position <= part.last
        none => true
      }
    }
  }
}

pub spec fn are_parts_inside(plan: Mapping) -> Bool {
  every field in plan.new_fields {
    every piece in field.pieces {
      every source in plan.old_fields {
        if piece is :reads(reading)
            and reading.old_field == source.name
            and reading.part is some(part) {
          part.last <= source.width
        }
      }
    }
  }
}

// All of the mapping can be worked out from its saved form.
pub spec fn is_saved_as(plan: Mapping, saved: SavedMapping) -> Bool {
  plan.title == saved.title
    and plan.old_fields == saved.old_fields
    and plan.new_fields.size == saved.new_fields.size
    and every at, field in plan.new_fields { is_field_saved_as(field, saved.new_fields[at]) }
}

spec fn is_field_saved_as(field: NewField, saved: SavedField) -> Bool {
  (field.name, field.room, field.role) == (saved.name, saved.room, saved.role)
    and identical(field.chain, saved.chain)
    and match (saved.source, saved.pieces) {
      (some(name), _) => field.pieces is [:reads(lone)]
        and lone.old_field == name
        and lone.part is none
        and lone.width is none
        and lone.chain.is_empty()
      (none, some(pieces)) => identical(field.pieces, pieces)
      (none, none) => field.pieces.is_empty()
    }
}
