// What it means for a text to have something to see. Only claims use this.
import unicode

// It has a character that isn't white space, a control character, or one that Unicode says to
// ignore when showing text.
pub spec fn can_be_seen(text: Str) -> Bool {
  any char in text.chars {
    not char.is_space()
      and char is not '\0'..='\x1f' | '\x7f'..='\u{9f}'
      and not unicode.is_default_ignorable_spec(Int(char))
  }
}
