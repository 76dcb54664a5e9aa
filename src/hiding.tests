import ./examples { review_of, towns }
import ./mapping { Mapping }
import ./review { Document, Review }

const long_names = ["001Tanger  ", "002Meknes  ", "003Safi    "]

fn shortening() -> Mapping {
  var plan = towns()
  plan.new_fields[1].chain = [:shorten]
  plan
}

fn with_first_hidden(plan: Mapping, lines: [Str]) -> Review {
  var review = review_of(plan, lines)
  review.toggle_hidden(0)
  review
}

// Returns what the same hidings hide in another trial.
fn Review.moved_to(self, plan: Mapping, lines: [Str]) -> Review {
  Review.open(Document { mapping: plan, hidings: @hidings }, review_of(plan, lines).samples)
}

test "a problem is hidden by itself, and can be brought back" {
  var review = review_of(shortening(), ["001Tanger  ", "002Tangero ", "short"])
  review.toggle_hidden(1)
  expect review.is_hidden == [false, true, false]
  review.toggle_hidden(1)
  expect review.is_hidden == [false, false, false] and review.hidings.is_empty()
}

test "a problem stays hidden whichever records hold its examples" {
  review = with_first_hidden(shortening(), long_names)
  lines = ["007Meknes  ", "008Taza    ", "009Tanger  ", "001Meknes  "]
  expect review.moved_to(shortening(), lines).is_hidden == [true]
}

test "a hidden problem is listed again if an example is added, removed or has another old value" {
  review = with_first_hidden(shortening(), long_names)
  lines = each(
    ["001Tanger  ", "002Meknes  ", "003Agadir  "],
    ["001Tanger  ", "002Taza    ", "003Safi    "],
    ["001Tanger  ", "002Meknez  ", "003Safi    "],
  )
  expect review.moved_to(shortening(), lines).is_hidden == [false]
}

test "a hidden problem is listed again if an example has another result" {
  var plan = shortening()
  review = with_first_hidden(plan, long_names)
  plan.new_fields[1].chain.push(:capitals)
  expect review.moved_to(plan, long_names).is_hidden == [false]
}

test "a hidden problem is listed again if a refusal says something else" {
  var plan = towns()
  review = with_first_hidden(plan, ["001Kénitra "])
  plan.new_fields[1].chain = [:remove_accents]
  expect review.moved_to(plan, ["001Kénitra "]).is_hidden == [false]
}

test "hiding a problem doesn't hide the same examples in another field" {
  var plan = shortening()
  plan.new_fields.push(mapping.NewField { ..plan.new_fields[1], name: "town" })
  review = with_first_hidden(plan, long_names)
  expect review.problems[0].examples == review.problems[1].examples
  expect review.is_hidden == [true, false]
}

test "hiding a problem doesn't hide the same examples of another kind" {
  review = with_first_hidden(shortening(), ["001Tanger  ", "002Tangero "])
  expect review.problems[0].examples == review.problems[1].examples
  expect review.is_hidden == [true, false]
}

test "only the last time that a problem was hidden counts" {
  var review = with_first_hidden(shortening(), long_names).moved_to(shortening(), ["001Agadir  "])
  expect review.moved_to(shortening(), long_names).is_hidden == [true]
  review.toggle_hidden(0)
  expect review.is_hidden == [true]
  expect review.moved_to(shortening(), long_names).is_hidden == [false]
}

test "a hidden collision still blocks approval" {
  var plan = towns()
  plan.new_fields[0].chain = [:trim]
  var review = with_first_hidden(plan, [" 12Rabat   ", "12 Safi    "])
  expect review.problems[0].kind is :collision and review.is_hidden[0]
  expect review.approve("Salma", Moment.epoch()) fails :collision
}
