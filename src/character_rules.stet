// Which characters can be seen. Only claims use this, to check the code in characters.stet.
import unicode

// It has a character that isn't white space, a control character, or one that Unicode says to
// ignore when showing text.
pub spec fn can_be_seen(text: Str) -> Bool {
  any char in text.chars {
    not char.is_space()
      and char is not '\0'..='\x1f' | '\x7f'..='\u{9f}'
      and not unicode.is_default_ignorable_spec(Int(char))
  }
}

// It leaves out control characters, and those that Unicode says to ignore when showing text.
pub spec fn without_invisible(text: [u8]) -> [u8] {
  decreases text.size

  if text.size == 0 or not utf8_whole(text, 0) { return [] }
  (code, size) = (utf8_point(text, 0), utf8_width(text[0]))
  is_invisible = code is 0..=0x1f | 0x7f..=0x9f or unicode.is_default_ignorable_spec(code)
  (if is_invisible { [] } else { text[..size] }) + without_invisible(text[size..])
}
