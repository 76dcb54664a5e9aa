// A table of replacement codes.
import ./room { without_padding }
import ./values { Loss, Refused }

pub data CodeTable { codes: Map<Text, Text> = Map(), default: Text? = none }

// A value loses its padding before it's looked up, so it could never match a code that had some.
pub spec fn are_matchable(lookup: CodeTable) -> Bool {
  every code, _ in lookup.codes { without_padding(code) == code }
}

pub fn CodeTable.padded_code(self) -> Text? {
  claim (result is none) == are_matchable(self)

  for code, _ in @codes {
    if code.ends_with(" ") { return code }
  }

  none
}

// A blank is a code like any other, so it's unknown unless the table lists it.
pub fn CodeTable.replace(self, code: Str) -> (Text, Loss?) {
  claim fails == (not @codes.has(code) and @default is none)
  claim if succeeds and @codes.has(code) { result.0 == @codes.get(code) and result.1 is none }
  claim if succeeds and not @codes.has(code) { result.0 == @default and result.1 == :defaulted }

  if @codes.get(code) is some(replacement) { return (replacement, none) }
  chosen = @default else fail Refused { reason: :unknown_code, at: code }
  (chosen, :defaulted)
}

pub fn CodeTable.description(self) -> Text {
  count = @codes.size.with_noun("code", "codes")
  if @default is some(chosen) { "{count}, default \"{chosen}\"" } else { count }
}
