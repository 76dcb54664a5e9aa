import ../examples { review_of, towns }
import ./driver { open, open_review }
import /test/keystrokes { down, erase, escape, left, right }

test "each step shows what it makes of the record, and the arrows change the record" {
  var user = open(:branches)
  shown = user.words(down + down + "\r" + right)
  expect shown.contains(`1. trim "Casablanca Boulevard Mohammed V"`)
  expect shown.contains(`2. shorten "Casablanca Boulevard Moh" shortened`)
  expect user.words(left + left).contains("Record 26 has no value to try.")
  expect user.words(escape).contains("New field")
}

test "each step shows its own loss, and the records page shows them all" {
  var plan = towns()
  plan.old_fields[1].width = 6
  plan.new_fields[1].room.width = 4
  plan.new_fields[1].chain = [:remove_accents, :shorten]
  var user = open_review(review_of(plan, ["1  Meknès"]))
  expect user.words().contains("name 4 bytes NAME remove accents › shorten · 1 ·")

  steps = user.words(down + "\r")
  expect steps.contains(`│1. remove accents "Meknes" accents removed │`)
  expect steps.contains(`│2. shorten "Mekn" shortened │`)

  record = user.words("3")
  expect record.contains(`│name "Meknès" → "Mekn" accents removed, shortened │`)
  expect record.contains(`│id "1" │`)
}

test "steps can be added, moved and deleted" {
  var user = open(:branches)
  expect user.words(down + down + "\rna").contains(`2. remove accents "Casablanca Maarif"`)
  _ = user.press("ncK")
  expect user.state.field().chain == [:trim, :capitals, :remove_accents, :shorten]
  expect user.words("ddd").contains("too long") and user.state.field().chain == [:trim]
}

test "a date's first year can be changed, but not left out" {
  var user = open(:branches)
  expect user.words(down.repeat(4) + "\r\r\t\t" + erase + "\r").contains("First year has to be")
  expect user.words("1970\r").contains(`"2062-03-15"`)
}

test "a date's patterns are checked" {
  var user = open(:branches)
  expect user.words("\rnd\r").contains("Old pattern needs DD, MM and YY")
  expect user.words("yyyymmdd\t" + erase + "DDMMYY\r").contains("New pattern needs YYYY.")
  expect user.words("YY\r").contains("2. date YYYYMMDD to DDMMYYYY not a date")
}

test "keeping more places ends the loss" {
  var user = open(:products)
  expect user.words(down.repeat(4) + "\r").contains("2 records: decimals cut off")
  expect not user.words("\r\t" + erase + "4\r").contains("decimals cut off")
}

test "undo goes back to where the edit was made, even past the field's creation" {
  var user = open(:blank)
  expect user.words("nid\t\t5\r\rnt").contains("1. trim")
  expect user.words("u").contains("Steps from no source to id")
  expect user.words("u").contains("New field") and user.state.review.mapping.new_fields.is_empty()
}

test "zeros before a space, in text that isn't a number, are a problem that's shown" {
  var user = open(:branches)
  user.state.replace_samples(user.state.review.samples.map(line => line.replace(" 417", " 41A")))
  shown = user.words("\rd")
  expect user.state.field().chain == [:pad_zeros]
  expect shown.contains("1 record: zeros before a space or sign")
  expect shown.contains(`#15 " 41A" → "0 41A"`)
}

test "without trim, a key that's set to the right still collides" {
  var user = open(:branches)
  shown = user.words("\rd")
  expect user.state.field().chain == [:pad_zeros]
  expect shown.contains("19 converted 7 rejected 12 shortened 2 keys collide")
  refused = user.words("a")
  expect refused.contains("It can't be approved: different keys become equal.")
  expect refused.contains(`#9 "04|0417" → "00417"`) and refused.contains(`#15 "07| 417" → "00417"`)
}
