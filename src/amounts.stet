// Writes out a number whose decimal point was implied, so that 0012550 with two places is 125.50.
// It works on the digits, so a number can be any length.
import ./values { Loss }

pub const max_places = 18

pub type Places = Int where 0 <= it <= max_places

pub data AmountRule { old_places: Places, new_places: Places }

// Returns none unless the text is digits, with or without a sign in front. Places that don't fit
// are cut off, not rounded.
pub fn AmountRule.convert(self, text: Str) -> (Text, Loss?)? {
  unsigned = text.strip_prefix("-") else text.trim_prefix("+")
  if unsigned.is_empty() or not unsigned.bytes.all(byte => byte.is_digit()) { return none }

  digits = unsigned.trim_start_chars("0").pad_start(@old_places + 1, '0')
  point = digits.size - @old_places
  fraction = digits[point..].pad_end(@new_places, '0')
  (whole, kept, cut) = (digits[..point], fraction[..@new_places], fraction[@new_places..])

  sign = if text.starts_with("-") and not (is_zero(whole) and is_zero(kept)) { "-" } else { "" }
  number = if kept.is_empty() { "{sign}{whole}" } else { "{sign}{whole}.{kept}" }
  loss: Loss? = if is_zero(cut) { none } else { :decimals_cut }
  (number, loss)
}

fn is_zero(digits: Str) -> Bool { digits.bytes.all(digit => digit == '0') }

pub fn AmountRule.description(self) -> Text { "amount {@old_places} to {@new_places} places" }
