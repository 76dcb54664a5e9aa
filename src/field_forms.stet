// The forms that describe the mapping and its fields.
import ./form { Form, Input, Invalid, Slot }
import ./mapping { Mapping, NewField, OldField, Role }
import ./piece_rules { are_parts_inside }
import ./pieces { Piece }
import ./room { Room, Unit, max_width }

pub fn for_new_field(plan: Mapping, slot: Slot) -> Form {
  field = slot.current(plan.new_fields)
  Form {
    title: "New field",
    purpose: :new_field(slot),
    inputs: [
      Input { label: "Name", text: field?.name else "" },
      source_input(plan, field),
      Input { label: "Width", text: field.map(each => "{each.room.width}") else "" },
      Input {
        label: "Counted in",
        choices: Unit.all.map(unit => copy unit.name),
        chosen: Int(field.map(each => each.room.unit) else Unit.bytes),
      },
      Input {
        label: "Role",
        choices: Role.all.map(role => copy role.name),
        chosen: Int(field?.role else Role.required),
      },
    ],
  }
}

// A source that isn't one plain old field is an extra choice, so that it can be kept.
fn source_input(plan: Mapping, field: NewField?) -> Input {
  var input = old_field_input(plan, "Source", field?.plain_source())
  if field is some(each)
      and each.plain_source() is none
      and each.pieces != []
      and each.pieces != [Piece.plain(none)] {
    input.chosen = input.choices.size
    input.choices.push("its pieces: {each.source_description()}")
  }

  input
}

pub fn old_field_input(plan: Mapping, label: Str, name: Text?) -> Input {
  Input {
    label,
    choices: ["(none)"] + plan.old_fields.map(each => each.name),
    chosen: plan.old_fields.find_where(each => each.name == name).map(at => at + 1) else 0,
  }
}

pub fn put_new_field(edit plan: Mapping, slot: Slot, inputs: [Input]) {
  [name, source, width, unit, role] = inputs else panic("those are the form's inputs")
  current = slot.current(plan.new_fields)
  pieces: List<Piece> = if source.chosen == source_input(plan, current).chosen {
    current?.pieces else []
  } else if source.chosen == 0 {
    []
  } else {
    [Piece.plain(source.choices[source.chosen])]
  }

  field = NewField {
    name: free_name(name, plan.new_fields.map(each => each.name), slot),
    room: Room { width: width.number(1, max_width), unit: Unit.all[unit.chosen] },
    role: Role.all[role.chosen],
    pieces,
    chain: current?.chain else [],
  }

  slot.put(edit plan.new_fields, field)
}

pub fn for_old_field(plan: Mapping, slot: Slot) -> Form {
  field = slot.current(plan.old_fields)
  Form {
    title: "Old field",
    purpose: :old_field(slot),
    inputs: [
      Input { label: "Name", text: field?.name else "" },
      Input { label: "Width", text: field.map(each => "{each.width}") else "" },
      Input {
        label: "Part of the key",
        choices: ["no", "yes"],
        chosen: if field?.is_key == true { 1 } else { 0 },
      },
    ],
  }
}

pub fn put_old_field(edit plan: Mapping, slot: Slot, inputs: [Input]) {
  claim if succeeds { are_parts_inside(plan) }

  [name, width, is_key] = inputs else panic("those are the form's inputs")
  field = OldField {
    name: free_name(name, plan.old_fields.map(each => each.name), slot),
    width: width.number(1, max_width),
    is_key: is_key.chosen == 1,
  }

  match slot {
    :insert(at) => plan.old_fields.insert(at, field)
    :replace(at) => plan.replace_old_field(at, field)
  }

  if plan.stray_part() is some(stray) { fail Invalid { message: "{stray.explanation()}." } }
}

pub fn for_title(plan: Mapping) -> Form {
  Form {
    title: "Name this mapping",
    purpose: :title,
    inputs: [Input { label: "Title", text: plan.title }],
  }
}

fn free_name(input: Input, names: [Text], slot: Slot) -> Text {
  name = input.name()
  if names.find(name) is some(at) and slot != :replace(at) {
    fail Invalid { message: "There's already a field called {name}." }
  }

  name
}
