// Small mappings that several tests share.
import ./mapping { Mapping, NewField, OldField }
import ./review { Review }
import ./room { Room }

// An old record is a code of three characters and a name of eight.
pub fn towns() -> Mapping {
  Mapping {
    title: "Towns",
    old_fields: [
      OldField { name: "CODE", width: 3, is_key: true },
      OldField { name: "NAME", width: 8 },
    ],
    new_fields: [
      NewField { name: "id", room: Room { width: 3 }, role: :key, source: "CODE" },
      NewField { name: "name", room: Room { width: 5 }, source: "NAME" },
    ],
  }
}

pub fn review_of(plan: Mapping, lines: [Str]) -> Review {
  Review(plan, Frozen.of(lines.map(line => copy line)))
}
