import ./examples { towns }

// Describes each problem in a line.
fn listed(plan: Mapping, lines: [Str]) -> List<Text> {
  samples: List<Text> = lines.map(line => copy line)
  find(plan, samples, Trial(plan, samples)).map(problem => {
    shown = problem.examples.map(example => {
      "{example.change.before}>{example.change.after else example.change.note} {example.records}"
    })

    "{problem.subject.label()} {problem.kind.label()}: {shown.join(", ")}"
  })
}

test "a clean trial has no problems" {
  expect listed(towns(), ["001Rabat   ", "002Rabat   "]).is_empty()
}

test "each fault of a rejected record is listed, and equal values share an example" {
  expect listed(towns(), ["   Tanger  ", "002Tanger  ", "3"]) == [
    "(record) doesn't fit the old layout: 3>has 1 character, not 11 [2]",
    "id blank: > [0]",
    "name too long: Tanger>needs 6 bytes [0, 1]",
  ]
}

test "shortening can merge names" {
  var plan = towns()
  plan.new_fields[1].chain = [:trim, :shorten]
  expect listed(plan, ["001Tanger  ", "002Safi    ", "003 Safi   ", "004Tange   "]) == [
    "name shortened: Tanger>Tange [0]",
    "name different values merged: Tanger>Tange [0], Tange>Tange [3]",
  ]
}

test "a collision comes first, with each old key that's in it" {
  var plan = towns()
  plan.new_fields[0].chain = [:trim]
  expect listed(plan, ["1  Rabat   ", "2  Safi    ", " 1 Rabat   ", "2  Fès     "]) == [
    "(key) different keys become equal: 1  >1 [0],  1 >1 [2]",
    "(key) old key is repeated: 2  > [1, 3]",
  ]
}

test "an old key is reported as repeated even if its new key is refused" {
  var plan = towns()
  plan.new_fields[0].room.width = 2
  expect listed(plan, ["001Rabat   ", "2  Safi    ", "001Taza    ", "003Fès     "]) == [
    "id too long: 001>needs 3 bytes [0, 2], 003>needs 3 bytes [3]",
    "(key) old key is repeated: 001> [0, 2]",
  ]
}

test "an old field that nothing uses is lost, where it isn't blank" {
  var plan = towns()
  plan.new_fields.truncate(1)
  expect listed(plan, ["001Rabat   ", "002        "]) == ["NAME not carried over: Rabat> [0]"]
}
