// The steps that a value can be put through.
import unicode
import ./amounts { AmountRule }
import ./character_rules { can_be_seen }
import ./characters { is_invisible, looks_blank }
import ./codes { CodeTable }
import ./dates { DateRule }
import ./numbers { are_same_number, is_number, looks_like_number }
import ./room { Room, without_padding }
import ./values { Loss, Refused, Value }

pub type Step =
  | trim
  | capitals
  | remove_accents
  | strip_zeros
  | pad_zeros
  | shorten
  | date(DateRule)
  | amount(AmountRule)
  | replace(CodeTable)

pub fn Step.description(self) -> Text {
  match self {
    :trim => "trim"
    :capitals => "capitals"
    :remove_accents => "remove accents"
    :strip_zeros => "strip zeros"
    :pad_zeros => "pad with zeros"
    :shorten => "shorten"
    :date(rule) => rule.description()
    :amount(rule) => rule.description()
    :replace(lookup) => lookup.description()
  }
}

pub fn describe_chain(chain: [Step]) -> Text { chain.map(step => step.description()).join(" › ") }

// The text that the first `count` steps make, or none if one of them refuses it.
pub spec fn text_after(chain: [Step], count: Int, old_value: Str, room: Room) -> Text? {
  require 0 <= count <= chain.size, old_value.size <= Size.max_items()
  decreases count
  claim if result is some(text) { text.size <= Size.max_items() }

  if count == 0 { return old_value }
  text = try text_after(chain, count - 1, old_value, room)
  (try chain[count - 1].attempt(text, room)).0
}

// What the step at this position loses of the text that reaches it.
pub spec fn loss_at(chain: [Step], at: Int, old_value: Str, room: Room) -> Loss? {
  require 0 <= at < chain.size, old_value.size <= Size.max_items()

  (try chain[at].attempt(try text_after(chain, at, old_value, room), room)).1
}

// Only claims call this. A recursive spec function can't use code that may fail.
pub fn Step.attempt(self, text: Str, room: Room) -> (Text, Loss?)? {
  @apply(text, room) catch _ { none }
}

// Fails with a Refused at the first step that can't take the value.
pub fn run_chain(chain: [Step], old_value: Str, room: Room) -> Value {
  claim if succeeds { Step.apply never failed }

  // Each step works on what the one before it made, and the losses are just those of the steps.
  claim if succeeds {
    result.text == text_after(chain, chain.size, old_value, room)
  }

  claim if fails { text_after(chain, chain.size, old_value, room) is none }
  claim if succeeds {
    every at in 0..chain.size { text_after(chain, at, old_value, room) is not none }
  }

  claim if succeeds {
    every loss: Loss {
      result.losses.has(loss)
        == any at in 0..chain.size { loss_at(chain, at, old_value, room) == loss }
    }
  }

  var value = Value { text: old_value }
  for at, step in chain {
    invariant value.text == text_after(chain, at, old_value, room)
    invariant every i in 0..at { text_after(chain, i, old_value, room) is not none }
    invariant every loss: Loss {
      value.losses.has(loss) == any i in 0..at { loss_at(chain, i, old_value, room) == loss }
    }

    (text, loss) = step.apply(value.text, room)
    value.text = text
    if loss is some(lost) { value.losses.push_unique(lost) }
  }

  value
}

// Returns the new text, and what was lost in making it.
fn Step.apply(self, text: Str, room: Room) -> (Text, Loss?) {
  // An unknown code is refused, unless its table has a default.
  claim if self is :replace(lookup) and not lookup.codes.has(without_padding(text)) {
    if lookup.default is none { fails } else { succeeds and result.1 == :defaulted }
  }

  // A code gets its own replacement or else the default, and nothing else counts as a default.
  claim if succeeds and self is :replace(lookup) {
    listed = lookup.codes.get(without_padding(text))
    if listed is none {
      result.0 == lookup.default
    } else {
      result.0 == listed and result.1 is none
    }
  }

  claim if succeeds and result.1 == :defaulted { self is :replace(_) }

  // The shorten step is `Room.shorten`, and says so just if it cuts more than padding off a value
  // that isn't blank.
  claim if self is :shorten {
    succeeds
      and result.0 == room.shorten(text)
      and (result.1 == :shortened)
        == (can_be_seen(text) and without_padding(result.0) != without_padding(text))
  }

  // Only a table of codes refuses a blank, or reports a loss for it.
  claim if self is not :replace(_) and not can_be_seen(text) { succeeds and result.1 is none }

  // Padding with zeros or stripping them leaves a number the same number, with no spaces in front
  // and no loss.
  claim if self is :pad_zeros | :strip_zeros and is_number(text.trim_chars(" ")) {
    succeeds
      and are_same_number(text.trim_chars(" "), without_padding(result.0))
      and result.1 is none
  }

  // Padding never spoils what looks like a number without saying so.
  claim if self is :pad_zeros and looks_like_number(without_padding(text)) {
    succeeds and (result.1 is not none or looks_like_number(result.0))
  }

  match self {
    :trim => (unicode.trim(text), none)
    :capitals => (unicode.upper(text), none)
    :remove_accents => remove_accents(text)
    :strip_zeros => (strip_zeros(text), none)
    :pad_zeros => pad_zeros(text, room)
    :shorten => {
      kept = room.shorten(text)
      is_whole = without_padding(kept) == without_padding(text) or looks_blank(text)
      (kept, if is_whole { none } else { :shortened })
    }
    :replace(lookup) => lookup.replace(without_padding(text))
    // A blank isn't a wrong date or amount. The field's role says whether it may be blank.
    :date(_) | :amount(_) if looks_blank(text) => ("", none)
    :date(rule) => {
      date = rule.convert(unicode.trim(text)) else fail Refused { reason: :bad_date, at: text }
      (date, none)
    }
    :amount(rule) => rule.convert(unicode.trim(text))
      else fail Refused { reason: :bad_amount, at: text }
  }
}

// Arabic marks are outside this block, and stay: a hamza is part of its letter.
fn is_accent(char: Char) -> Bool { char is '\u{300}'..='\u{36f}' }

fn remove_accents(text: Str) -> (Text, Loss?) {
  parts = unicode.nfd(text)
  var plain = ""
  for char in parts.chars {
    if not is_accent(char) { plain.push_char(char) }
  }

  if plain == parts { return (text, none) }

  // A blank has nothing to lose, though U+034F, which can't be seen, is among the accents.
  (unicode.nfc(plain), if looks_blank(text) { none } else { :accents_removed })
}

fn is_numeric(text: Str) -> Bool {
  claim result == is_number(text.trim_chars(" "))

  number = text.trim_chars(" ")
  unsigned = if number.get(0) is some('-' | '+') { number[1..] } else { number }
  (whole, fraction) = unsigned.cut('.')
  are_digits(whole) and are_digits(fraction else "") and has_digit(number)
}

fn are_digits(text: Str) -> Bool { text.bytes.all(byte => byte.is_digit()) }

fn has_digit(text: Str) -> Bool { text.bytes.any(byte => byte.is_digit()) }

// Returns the sign, which may be empty, and the rest. A number loses the spaces in front of it. In
// other text, a - or + counts only at the very start, and if a digit follows it.
fn split_sign(text: Str) -> (Str, Str) {
  numeric = is_numeric(text)
  value = if numeric { text.trim_start_chars(" ") } else { text }
  has_sign = value.get(0) is some('-' | '+') and (numeric or value.get(1) is some('0'..='9'))
  if has_sign { (value[..1], value[1..]) } else { ("", value) }
}

// A zero goes only if a digit follows it, so 000 is 0, and -00.5 is -0.5.
fn strip_zeros(text: Str) -> Text {
  claim if is_number(text.trim_chars(" ")) {
    are_same_number(text.trim_chars(" "), without_padding(result))
  }

  (sign, unsigned) = split_sign(text)
  var rest = unsigned
  while rest.strip_prefix("0") is some(after) and after.get(0) is some('0'..='9') {
    invariant rest.size <= unsigned.size
      and rest.bytes == unsigned.bytes[unsigned.size - rest.size..]
    invariant rest.size == unsigned.size or (rest.size > 0 and rest[0].is_digit())

    rest = after
  }

  spec dropped = unsigned.size - rest.size
  spec number = text.trim_chars(" ")
  stripped = sign + rest
  prove if is_number(number) { are_same_number(number, without_padding(stripped)) } by {
    prove sign.size == numbers.sign_size(number)
    prove number == sign.bytes + without_padding(unsigned).bytes
    numbers.zeros_change_nothing(sign, unsigned[..dropped], without_padding(rest))
  }

  stripped
}

// A blank stays blank, since a row of zeros would be a value that nobody entered.
fn pad_zeros(text: Str, room: Room) -> (Text, Loss?) {
  claim if is_number(text.trim_chars(" ")) {
    are_same_number(text.trim_chars(" "), without_padding(result.0)) and result.1 is none
  }

  claim if looks_like_number(without_padding(text)) {
    result.1 is not none or looks_like_number(result.0)
  }

  value = without_padding(text)
  if looks_blank(text) { return (value, none) }
  (sign, unsigned) = split_sign(value)
  zeros = "0".repeat(max(room.width - sign.size - room.measure(unsigned), 0))
  is_spoiled = not zeros.is_empty() and is_spoiled_by_zeros(unsigned)
  (sign + zeros + unsigned, if is_spoiled { :zeros_misplaced } else { none })
}

// Such as " 12A" and "- 42", which become "00 12A" and "00- 42". A tab is a control character, but
// it counts as the space.
fn is_spoiled_by_zeros(text: Str) -> Bool {
  first =
    text.chars.first_where(char => char.is_space() or not is_invisible(char)) else return false
  (first.is_space() or first is '-' | '+' | '\u{2212}') and text.chars.any(unicode.is_digit)
}
