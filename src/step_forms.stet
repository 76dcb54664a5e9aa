// The forms for the steps that have settings.
import ./amounts { AmountRule, max_places }
import ./dates { DateRule, FirstYear, Pattern, has_century, last_first_year }
import ./form { Form, Input, Invalid, Slot }
import ./steps { Step }

pub fn for_date(slot: Slot, rule: DateRule?) -> Form {
  Form {
    title: "Convert a date",
    purpose: :date(slot),
    inputs: [
      Input { label: "Old pattern", text: rule?.from else "", hint: "such as DDMMYY" },
      Input { label: "New pattern", text: rule?.to else "YYYY-MM-DD" },
      Input {
        label: "First year",
        text: if rule?.first_year is some(year) { "{year}" } else { "" },
        hint: "for YY: 1950 means 1950 to 2049",
      },
    ],
  }
}

pub fn read_date(inputs: [Input]) -> Step {
  [old_pattern, new_pattern, year] = inputs else panic("those are the form's inputs")
  (from, to) = (read_pattern(old_pattern), read_pattern(new_pattern))
  if not has_century(to) { fail Invalid { message: "{new_pattern.label} needs YYYY." } }
  first_year: FirstYear? = if has_century(from) { none } else { year.number(1, last_first_year) }
  :date(DateRule { from, to, first_year })
}

fn read_pattern(input: Input) -> Pattern {
  Pattern.of(input.text.trim().upper_ascii())
    else fail Invalid { message: "{input.label} needs DD, MM and YY or YYYY, as in DD/MM/YYYY." }
}

pub fn for_amount(slot: Slot, rule: AmountRule?) -> Form {
  Form {
    title: "Convert an amount",
    purpose: :amount(slot),
    inputs: [
      Input {
        label: "Old places",
        text: rule.map(each => "{each.old_places}") else "",
        hint: "2 reads 012550 as 125.50",
      },
      Input {
        label: "New places",
        text: rule.map(each => "{each.new_places}") else "",
        hint: "any more are cut off",
      },
    ],
  }
}

pub fn read_amount(inputs: [Input]) -> Step {
  [old_places, new_places] = inputs else panic("those are the form's inputs")
  :amount(AmountRule {
    old_places: old_places.number(0, max_places),
    new_places: new_places.number(0, max_places),
  })
}
