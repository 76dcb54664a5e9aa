// A table of codes as the analyst edits it, beside the codes that the samples really have.
import ./codes { CodeTable, are_matchable }
import ./form { Form, Input, Invalid }
import ./joining
import ./mapping { NewField }
import ./review { Review }
import ./room { without_padding }
import ./steps { Step }
import ./wording { quoted }

// A code with no replacement is in the samples, but not in the table.
pub data CodeRow { code: Text, replacement: Text?, records: Int }

pub fn table_at(chain: [Step], step: Size) -> read CodeTable {
  :replace(lookup) = chain[step] else panic("that step replaces codes")
  lookup
}

// Returns a row for each code that's in the table or gets as far as it, sorted by code. The
// table is among this piece's steps, or else the field's own.
pub fn rows(review: Review, field: NewField, piece: Size?, step: Size) -> List<CodeRow> {
  chain = field.chain_of(piece)
  lookup = table_at(chain, step)
  var uses = Map.of(lookup.codes.keys(), code => (code, 0))
  for outcome in review.trial.outcomes {
    :read(record) = outcome else continue
    (text, room) = joining.chain_input(review.mapping, field, piece, record.old_values) catch _ {
      continue
    }

    value = steps.run_chain(chain[..step], text, room) catch _ { continue }
    uses.increment(without_padding(value.text))
  }

  uses
    .map((code, records) => CodeRow { code, replacement: lookup.codes.get(code), records })
    .sorted_by(row => row.code)
}

pub fn code_form(row: CodeRow?) -> Form {
  Form {
    title: "Replace a code",
    purpose: :code(row?.code),
    inputs: [
      Input { label: "Old code", text: row?.code else "" },
      Input { label: "New code", text: row?.replacement else "" },
    ],
    first_input: if row is none { 0 } else { 1 },
  }
}

// `edited` is the code that the form was opened for. Returns the code that was entered.
pub fn put_code(edit lookup: CodeTable, edited: Text?, inputs: [Input]) -> Text {
  claim lookup.default == old lookup.default
  claim if are_matchable(old lookup) { are_matchable(lookup) }

  // An unknown code stays unknown until something has been typed for it.
  claim every code, replacement in lookup.codes {
    (old lookup).codes.has(code)
      or (inputs.size == 2
        and not inputs[1].text.is_empty()
        and replacement == without_padding(inputs[1].text))
  }

  [old_code, new_code] = inputs else panic("those are the form's inputs")
  code = without_padding(old_code.text)
  if new_code.text.is_empty() and not lookup.codes.has(code) {
    fail Invalid { message: "Type the new code, or a space for a blank." }
  }

  if code != edited {
    if lookup.codes.has(code) {
      fail Invalid { message: "{quoted(code)} is already in the table." }
    }

    if edited is some(replaced) { remove_code(edit lookup, replaced) }
  }

  lookup.codes[code] = without_padding(new_code.text)
  code
}

pub fn remove_code(edit lookup: CodeTable, code: Str) {
  claim lookup.default == old lookup.default

  lookup.codes.retain((each, _) => each != code)
}

pub fn default_form(lookup: CodeTable) -> Form {
  // Accepting the form as it opens doesn't choose a default.
  claim if lookup.default is none { result.inputs.size > 0 and result.inputs[0].chosen == 0 }

  Form {
    title: "Codes that aren't in the table",
    purpose: :default,
    inputs: [
      Input {
        label: "An unknown code",
        choices: ["rejects its record", "gets the default"],
        chosen: if lookup.default is none { 0 } else { 1 },
      },
      Input { label: "Default", text: lookup.default else "" },
    ],
  }
}

// An empty input isn't a choice, so a default has to be asked for. Then it may be blank.
pub fn put_default(edit lookup: CodeTable, inputs: [Input]) {
  claim if succeeds {
    inputs.size == 2
      and if inputs[0].chosen == 0 {
        lookup.default is none
      } else {
        lookup.default == without_padding(inputs[1].text)
      }
  } else {
    lookup.default == old lookup.default
  }

  claim identical(lookup.codes, old lookup.codes)

  [policy, default] = inputs else panic("those are the form's inputs")
  if policy.chosen == 0 and lookup.default is none and not default.text.is_empty() {
    fail Invalid { message: "To use that default, choose \"{policy.choices[1]}\"." }
  }

  lookup.default = if policy.chosen == 0 { none } else { without_padding(default.text) }
}
