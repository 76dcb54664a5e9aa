// What it means for a text to be a number. Only claims and proofs use this.

pub spec fn sign_size(text: [u8]) -> Int {
  if text.size > 0 and text[0] is '-' | '+' { 1 } else { 0 }
}

// A sign if any, and then digits with at most one point and at least one digit, as in 7, +007,
// -12.50 or -.5. Any spaces around it have been taken off.
pub spec fn is_number(text: [u8]) -> Bool {
  start = sign_size(text)
  (any byte in text { byte.is_digit() }) and every i in start..text.size {
    text[i].is_digit() or (text[i] == '.' and every j in start..i { text[j] != '.' })
  }
}

// What a person might take for a number, such as "  42" or 1.2.3: any spaces, a sign if any, and
// then digits and points, with at least one digit.
pub spec fn looks_like_number(text: [u8]) -> Bool {
  (any byte in text { byte.is_digit() }) and every i, byte in text {
    byte is '0'..='9' | '.' or (byte is ' ' | '-' | '+' and every j in 0..i { text[j] == ' ' })
  }
}

// The digit or point that is `place` places before the last. Before the first, they are all 0.
spec fn from_end(text: [u8], place: Int) -> u8 {
  if 0 <= place < text.size - sign_size(text) { text[text.size - 1 - place] } else { '0' }
}

// Both are numbers with the same sign, and the same digit or point in each place.
pub spec fn are_same_number(a: [u8], b: [u8]) -> Bool {
  is_number(a)
    and is_number(b)
    and a[..sign_size(a)] == b[..sign_size(b)]
    and every place in 0..max(a.size, b.size) { from_end(a, place) == from_end(b, place) }
}

// Zeros after the sign don't change a number.
pub proof fn zeros_change_nothing(sign: [u8], zeros: [u8], digits: [u8]) {
  require sign.size == sign_size(sign + digits), is_number(sign + digits)
  require every byte in zeros { byte == '0' }
  claim are_same_number(sign + digits, sign + zeros + digits)
  claim are_same_number(sign + zeros + digits, sign + digits)
}
