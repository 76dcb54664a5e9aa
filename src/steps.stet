// The steps that a value can be put through.
import unicode
import ./amounts { AmountRule }
import ./codes { CodeTable }
import ./dates { DateRule }
import ./numbers { are_same_number, is_number }
import ./room { Room, is_blank, without_padding }
import ./values { Loss, Refused, Value }

pub type Step =
  | trim
  | capitals
  | remove_accents
  | strip_zeros
  | pad_zeros
  | shorten
  | date(DateRule)
  | amount(AmountRule)
  | replace(CodeTable)

pub fn Step.description(self) -> Text {
  match self {
    :trim => "trim"
    :capitals => "capitals"
    :remove_accents => "remove accents"
    :strip_zeros => "strip zeros"
    :pad_zeros => "pad with zeros"
    :shorten => "shorten"
    :date(rule) => rule.description()
    :amount(rule) => rule.description()
    :replace(lookup) => lookup.description()
  }
}

// Fails with a Refused at the first step that can't take the value.
pub fn run_chain(chain: [Step], old_value: Str, room: Room) -> Value {
  claim if succeeds { Step.apply never failed }

  var value = Value { text: old_value }
  for step in chain {
    (text, loss) = step.apply(value.text, room)
    value.text = text
    if loss is some(lost) { value.losses.push_unique(lost) }
  }

  value
}

// Returns the new text, and what was lost in making it.
fn Step.apply(self, text: Str, room: Room) -> (Text, Loss?) {
  // An unknown code is refused, unless its table has a default.
  claim if self is :replace(lookup) and not lookup.codes.has(without_padding(text)) {
    if lookup.default is none { fails } else { succeeds and result.1 == :defaulted }
  }

  // Padding with zeros or stripping them leaves a number the same number.
  claim if self is :pad_zeros | :strip_zeros and is_number(without_padding(text)) {
    succeeds and are_same_number(without_padding(text), without_padding(result.0))
  }

  match self {
    :trim => (unicode.trim(text), none)
    :capitals => (unicode.upper(text), none)
    :remove_accents => remove_accents(text)
    :strip_zeros => (strip_zeros(text), none)
    :pad_zeros => (pad_zeros(text, room), none)
    :shorten => {
      kept = room.shorten(text)
      (kept, if without_padding(kept) == without_padding(text) { none } else { :shortened })
    }
    :replace(lookup) => lookup.replace(without_padding(text))
    // A blank isn't a wrong date or amount. The field's role says whether it may be blank.
    :date(_) | :amount(_) if is_blank(text) => ("", none)
    :date(rule) => {
      date = rule.convert(unicode.trim(text)) else fail Refused { reason: :bad_date, at: text }
      (date, none)
    }
    :amount(rule) => rule.convert(unicode.trim(text))
      else fail Refused { reason: :bad_amount, at: text }
  }
}

// Arabic marks are outside this block, and stay: a hamza is part of its letter.
fn is_accent(char: Char) -> Bool { char is '\u{300}'..='\u{36f}' }

fn remove_accents(text: Str) -> (Text, Loss?) {
  parts = unicode.nfd(text)
  var plain = ""
  for char in parts.chars {
    if not is_accent(char) { plain.push_char(char) }
  }

  if plain == parts { (text, none) } else { (unicode.nfc(plain), :accents_removed) }
}

// Returns the sign, which may be empty, and the rest. A - or + counts only if a digit follows it.
fn split_sign(text: Str) -> (Str, Str) {
  has_sign = text.get(0) is some('-' | '+') and text.get(1) is some('0'..='9')
  if has_sign { (text[..1], text[1..]) } else { ("", text) }
}

// A zero goes only if a digit follows it, so 000 is 0, and -00.5 is -0.5.
fn strip_zeros(text: Str) -> Text {
  (sign, unsigned) = split_sign(text)
  var rest = unsigned
  while rest.strip_prefix("0") is some(after) and after.get(0) is some('0'..='9') { rest = after }
  sign + rest
}

// A blank stays blank, since a row of zeros would be a value that nobody entered.
fn pad_zeros(text: Str, room: Room) -> Text {
  value = without_padding(text)
  if is_blank(value) { return value }
  (sign, unsigned) = split_sign(value)
  sign + "0".repeat(max(room.width - room.measure(value), 0)) + unsigned
}
