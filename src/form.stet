// A few questions that are answered together, in a dialog.
import unicode
import ./characters { looks_blank }

pub data Invalid { message: Text }

// An input with no choices is typed in.
pub data Input {
  label: Text,
  text: Text = "",
  hint: Text = "",
  choices: List<Text> = [],
  chosen: Size = 0,
}

// Where an item goes in its list.
pub type Slot = insert(Size) | replace(Size)

// What the answers are for. A piece is the selected field's, a step is the open chain's, and a code
// is the selected step's.
pub type Purpose =
  | title
  | new_field(Slot)
  | old_field(Slot)
  | reading(Slot)
  | fixed_text(Slot)
  | date(Slot)
  | amount(Slot)
  | code(Text?)
  | default
  | approval

pub data Form {
  title: Text,
  purpose: Purpose,
  inputs: List<Input>,
  first_input: Size = 0,
  // Shown above the inputs.
  note: Text = "",
  error: Text = "",
}

// A name that's typed has to have something to see. `Name` asks less, for the sake of saved files.
pub fn Input.name(self) -> Text {
  name = unicode.trim(@text)
  if looks_blank(name) { fail Invalid { message: "{@label} can't be blank." } }
  name
}

pub fn Input.number(self, low: Int, high: Int) -> Int {
  claim if succeeds { low <= result <= high }

  if @text.trim().to_int() is some(number) and low <= number <= high { return number }
  fail Invalid { message: "{@label} has to be a whole number from {low} to {high}." }
}

// Goes round from the last choice to the first, and back.
pub fn Input.cycle(edit self, by: Int) { @chosen = (@chosen + by).floor_mod(@choices.size) }

// The slot for a new item, below the selected one.
pub fn Slot.below(selected: Size, count: Size) -> Slot { :insert(min(selected + 1, count)) }

pub fn Slot.position(self) -> Size {
  match self {
    :insert(at) | :replace(at) => at
  }
}

pub fn Slot.current<T>(self, items: [T]) -> read T? {
  if self is :replace(at) { items[at] } else { none }
}

pub fn Slot.put<T>(self, edit items: List<T>, take item: T) {
  match self {
    :insert(at) => items.insert(at, item)
    :replace(at) => items[at] = item
  }
}
