// Rewrites a date from one pattern to another, such as DDMMYY to YYYY-MM-DD.
import time

pub type Pattern = Text where is_pattern(it), "needs DD, MM and YY or YYYY, as in DD/MM/YYYY"

pub const last_first_year = 9900

// A two-digit year is taken to be in the hundred years that begin with this one.
pub type FirstYear = Int where 1 <= it <= last_first_year

pub data DateRule { from: Pattern, to: Pattern, first_year: FirstYear? = none }
  where has_century(to), "the new pattern needs YYYY",
    has_century(from) or first_year is not none, "a two-digit year needs a first year"

pub fn has_century(pattern: Str) -> Bool { pattern.contains("YYYY") }

const pattern_chars = ascii_set("DMY/-. ")

fn is_pattern(text: Str) -> Bool {
  year = if has_century(text) { "YYYY" } else { "YY" }
  text.bytes.all(byte => pattern_chars.has(byte))
    and text == text.trim()
    and ["DD", "MM", year].all(run => text.contains(run) and text.count(run[..1]) == run.size)
}

// Returns none unless the text fits the old pattern, and is a day of the calendar.
pub fn DateRule.convert(self, text: Str) -> Text? {
  date = try @read(text)
  @to
    .replace("YYYY", date.year.zero_pad(4))
    .replace("MM", date.month.zero_pad(2))
    .replace("DD", date.day.zero_pad(2))
}

fn DateRule.read(self, text: Str) -> time.Date? {
  if text.size != @from.size { return none }
  var year = 0, month = 0, day = 0
  for at, wanted in @from.bytes {
    byte = text.bytes[at]
    match wanted {
      'Y' => year = year * 10 + (try byte.to_digit(10))
      'M' => month = month * 10 + (try byte.to_digit(10))
      'D' => day = day * 10 + (try byte.to_digit(10))
      else => if byte != wanted { return none }
    }
  }

  if not has_century(@from) {
    first = @first_year else panic("a rule with a two-digit year has a first year")
    year = first + (year - first).floor_mod(100)
  }

  if year == 0 { none } else { time.Date.of(year, month, day) }
}

pub fn DateRule.description(self) -> Text {
  if not has_century(@from) and @first_year is some(first) {
    return "date {@from} ({first}–{first + 99}) to {@to}"
  }

  "date {@from} to {@to}"
}
