import ./codes { CodeTable }
import ./examples { joined_from, review_of, towns, with_steps }
import ./pieces { Piece }
import ./records { Cell }
import ./values { Refused, Value }

const good = ["001Rabat   ", "002Tanger  "]

test "a mapping may be approved though it rejects some records" {
  var review = review_of(towns(), good)
  review.approve("Salma", Moment.epoch())
  expect review.trial.rejected == 1 and review.approval?.by == "Salma"
}

test "a collision blocks approval, however few records it's in" {
  var plan = towns()
  plan.new_fields[0].chain = [:trim]
  var review = review_of(plan, ["001Rabat   ", "002Safi    ", " 12Tanger  ", "12 Essaouir"])
  expect review.approve("Salma", Moment.epoch()) fails :collision
  expect review.approval is none
}

test "signed keys that differ only in their zeros collide once they're padded" {
  var plan = towns()
  plan.old_fields[0].width = 4
  plan.new_fields[0].room.width = 5
  plan.new_fields[0].chain = [:trim, :pad_zeros]
  var review = review_of(plan, [" -12Rabat   ", "-012Safi    "])
  expect review.trial.colliding_keys.keys() == [["-0012"]] and review.counts().colliding == 2
  expect review.approve("Salma", Moment.epoch()) fails :collision
}

test "keys that run together when they're joined block approval, until text keeps them apart" {
  var plan = joined_from([2, 2], [Piece.plain("A"), Piece.plain("B")])
  plan.new_fields[0].room.width = 5
  var review = review_of(plan, ["1 23", "123 "])
  expect review.trial.colliding_keys.keys() == [["123"]] and review.counts().colliding == 2
  expect review.approve("Salma", Moment.epoch()) fails :collision

  plan.new_fields[0].pieces.insert(1, :fixed("-"))
  review = review_of(plan, ["1 23", "123 "])
  expect review.trial.key_changes.map(each => each?.new_key else []) == [["1-23"], ["12-3"]]
  review.approve("Salma", Moment.epoch())
}

test "keys that differ only in what can't be seen block approval, and keep their values" {
  var plan = joined_from([4], [Piece.plain("A")])
  plan.new_fields[0].room.width = 8
  plan.new_fields[0].chain = [:trim]
  var review = review_of(plan, ["417 ", "417\0", "\u{200f}417"])
  expect review.counts() == Counts { converted: 3, rejected: 0, shortened: 0, colliding: 3 }
  expect review.problems[0].examples.map(example => example.change.after else "")
    == ["417", "417\0", "\u{200f}417"]
  expect review.approve("Salma", Moment.epoch()) fails :collision
  expect review_of(plan, ["417 ", "4 17"]).blocker() is none
}

test "a key's piece can have a table of its own, which rejects the codes that it doesn't list" {
  first = with_steps("A", [:replace(CodeTable { codes: Map.of_pairs([("1", "X")]) })])
  review = review_of(joined_from([2, 2], [first, :fixed("-"), Piece.plain("B")]), ["1 23", "123 "])
  expect review.trial.key_changes[0]?.new_key == ["X-23"]
  expect review.problems.map(each => (each.kind, each.examples[0].records))
    == [(:refused(:unknown_code), [1])]
}

test "keys that were never tried block approval" {
  var no_old_key = towns(), no_new_key = towns(), no_source = towns()
  no_old_key.old_fields[0].is_key = false
  no_new_key.new_fields[0].role = :required
  no_source.new_fields[1].pieces = []
  expect review_of(each(no_old_key, no_new_key), good).blocker() == :no_keys
  expect review_of(no_source, good).blocker() == :no_source
  expect review_of(towns(), []).blocker() == :nothing_converted
  expect review_of(towns(), ["001"]).blocker() == :nothing_converted
}

fn is_restored(plan: Mapping, lines: [Str]) -> Bool {
  var first = review_of(towns(), good), second = review_of(plan, lines)
  first.approve("Salma", Moment.epoch()) catch _ { panic("nothing blocks it") }
  second.restore(first.approval else panic("it's approved"))
  second.approval is not none
}

test "an approval holds only for the same mapping and samples" {
  var wider = towns()
  wider.new_fields[1].room.width = 6
  expect is_restored(towns(), good)
  expect not is_restored(wider, good)
  expect not is_restored(towns(), good[..1])
}

test "an approval doesn't hold for the same records in another order, or cut up differently" {
  expect not is_restored(towns(), good.reversed())
  expect not is_restored(towns(), [good[0], "002", "Tanger  "])
  expect not is_restored(towns(), [good[0], good[1], ""])
}

// The digest was worked out by another program, from the JSON of the mapping, the samples and their
// outcomes. That has too_long and accents_removed, and none of the screen's wording.
test "the fingerprint stays the same from one version to the next" {
  var plan = towns()
  plan.new_fields[1].chain = [:remove_accents]
  expect review_of(plan, ["001Rabat   ", "002Fès     ", "003Tanger  ", "4"]).fingerprint()
    == "e0e5de61e9626c95aa0a21f03eb98dd2b8591b8ff02a014714acb557ef5048e4"
}

test "an approval from a program that made anything else of a sample doesn't hold" {
  review = review_of(towns(), good)
  (at, cell): (Size, Cell) = each(
    (0, :filled(Value { text: "Rabat" })),
    (0, :filled(Value { text: "RABAT" })),
    (0, :filled(Value { text: "Rabat", losses: [:shortened] })),
    (0, :refused(Refused { reason: :blank, at: "Rabat" })),
    (1, :refused(Refused { reason: :too_long, at: "Tanger" })),
    (1, :refused(Refused { reason: :bad_date, at: "Tanger" })),
    (1, :filled(Value { text: "Tange" })),
  )

  var outcomes = copy review.trial.outcomes
  if edit outcomes[at] is :read(record) { record.cells[1] = cell }
  fingerprint = fingerprint_of(towns(), review.samples.value, outcomes)
  approval = Approval { by: "Salma", at: Moment.epoch(), fingerprint }
  opened = Review.open(Document { mapping: towns(), approval }, review.samples)
  expect opened.mapping == towns()
  expect (opened.approval is not none) == (outcomes == review.trial.outcomes)
}

test "a made-up approval with the right fingerprint doesn't get past a collision" {
  var plan = towns()
  plan.new_fields[0].chain = [:trim]
  var review = review_of(plan, [" 12Rabat   ", "12 Safi    "])
  review.restore(Approval { by: "Nobody", at: Moment.epoch(), fingerprint: review.fingerprint() })
  expect review.approval is none
}
