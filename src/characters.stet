// The sets of characters that the rules depend on. They overlap, but no two are the same:
//
//                 white space   invisible   looks blank   needs spelling out   mark
//   a space       yes           no          yes           no                   no
//   U+00A0        yes           no          yes           yes                  no
//   a tab         yes           yes         yes           yes                  no
//   NUL, U+200F   no            yes         yes           yes                  no
//   U+0301        no            no          no            no                   yes
import unicode
import ./character_rules { can_be_seen }

// A control character, or one that Unicode says to ignore when showing text. New keys are compared
// without these.
pub fn is_invisible(char: Char) -> Bool {
  char < ' ' or '\x7f' <= char <= '\u{9f}' or unicode.is_default_ignorable(char)
}

// A blank has nothing to see. Old systems fill unset fields with NULs as well as with spaces.
// The library's `text.is_blank()` is narrower: it's false for a NUL or U+200F.
pub fn looks_blank(text: Str) -> Bool {
  claim result == not can_be_seen(text)
  claim if text.bytes.all(byte => byte == ' ') { result }
  claim if text.bytes.any(byte => byte is '!'..='~') { not result }

  text.chars.all(char => char.is_space() or is_invisible(char))
}

// It couldn't be told from a space or from nothing, or could disturb the text around it. So the
// screen and the export give its number.
pub fn needs_spelling_out(char: Char) -> Bool {
  char.is_unsafe_to_print()
    or unicode.is_default_ignorable(char)
    or (char.is_space() and char != ' ')
}

// A mark is drawn on the letter before it, as an accent or an Arabic vowel mark is.
pub fn has_mark_at(text: Str, at: Size) -> Bool {
  text.decode_char(at) is some((char, _)) and unicode.category(char) is :nonspacing_mark
}

// Whether an old field or a part that ended at this byte would part a letter from its marks.
// Unicode joins a mark to the white space before it too, but that's no letter.
pub fn is_inside_character(text: Str, at: Size) -> Bool {
  if unicode.grapheme_start(text, at) == at { return false }
  var before = text[..at]
  not (before.next_back() is some(last) and last.is_space())
}
