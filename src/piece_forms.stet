// The forms for the pieces of a source.
import ./field_forms
import ./form { Form, Input, Slot }
import ./mapping { Mapping }
import ./pieces { Part, Piece, Reading }
import ./room { Width, max_width }

pub fn for_reading(plan: Mapping, slot: Slot, reading: Reading) -> Form {
  Form {
    title: "A piece from an old field",
    purpose: :reading(slot),
    inputs: [
      field_forms.old_field_input(plan, "Old field", reading.old_field),
      number_input("First position", reading.part?.first, "empty for the whole field"),
      number_input("Last position", reading.part?.last, "both count from 1 in that field"),
      number_input("Width", reading.width, "for its own padding and shortening"),
    ],
  }
}

fn number_input(label: Str, number: Width?, hint: Str) -> Input {
  Input { label, text: number.map(each => "{each}") else "", hint }
}

// `current` is the piece that the form was opened for, whose steps are kept.
pub fn read_reading(plan: Mapping, current: Piece?, inputs: [Input]) -> Piece {
  [source, first, last, width] = inputs else panic("those are the form's inputs")
  old_field = plan.old_fields.get(source.chosen - 1)
  :reads(Reading {
    old_field: old_field?.name,
    part: read_part(first, last, old_field?.width else max_width),
    width: if width.text.is_blank() { none } else { width.number(1, max_width) },
    chain: current?.chain() else [],
  })
}

fn read_part(first: Input, last: Input, old_width: Width) -> Part? {
  claim if succeeds and result is some(part) { part.last <= old_width }

  if first.text.is_blank() and last.text.is_blank() { return none }
  start = first.number(1, old_width)
  Part { first: start, last: last.number(start, old_width) }
}

pub fn for_fixed_text(slot: Slot, text: Str) -> Form {
  Form {
    title: "A piece of fixed text",
    purpose: :fixed_text(slot),
    inputs: [Input { label: "Text", text, hint: "kept exactly, spaces included" }],
  }
}
