// Small mappings and values that several tests share.
import ./mapping { Mapping, NewField, OldField, Role }
import ./pieces { Part, Piece, Reading }
import ./records { Cell }
import ./review { Review }
import ./room { Room, Width }
import ./steps { Step }
import ./values { Value }

// An old record is a code of three characters and a name of eight.
pub fn towns() -> Mapping {
  Mapping {
    title: "Towns",
    old_fields: [
      OldField { name: "CODE", width: 3, is_key: true },
      OldField { name: "NAME", width: 8 },
    ],
    new_fields: [
      NewField { name: "id", room: Room { width: 3 }, role: :key, pieces: [Piece.plain("CODE")] },
      NewField { name: "name", room: Room { width: 5 }, pieces: [Piece.plain("NAME")] },
    ],
  }
}

// Has old fields of these widths, called A, B and so on, which are all in the key. They fill one
// new field.
pub fn joined_from(widths: [Width], take pieces: List<Piece>, role: Role = :key) -> Mapping {
  Mapping {
    title: "Joined",
    old_fields: List.filled_by(widths.size, at => {
      OldField { name: "ABC"[at..at + 1], width: widths[at], is_key: true }
    }),
    new_fields: [NewField { name: "id", room: Room { width: 10 }, role, pieces }],
  }
}

pub fn part_of(old_field: Str, first: Width, last: Width) -> Piece {
  :reads(Reading { old_field, part: Part { first, last } })
}

pub fn with_steps(old_field: Str, chain: [Step], width: Width? = none) -> Piece {
  :reads(Reading { old_field, width, chain })
}

// A cell that has lost nothing.
pub fn filled(text: Str) -> Cell { :filled(Value { text }) }

pub fn review_of(plan: Mapping, lines: [Str]) -> Review {
  Review(plan, Frozen.of(lines.map(line => copy line)))
}
