import system { FakeDisk }
import ./amounts { AmountRule }
import ./codes { CodeTable }
import ./dates { DateRule }
import ./examples { review_of, towns }
import ./mapping { Name, NewField, Role }
import ./pieces { Piece, Reading }
import ./room { Room, without_padding }
import ./steps { Step }

with Fs, Disk, FileInfo, FileControl = FakeDisk.new()

// Saves the review as the program would, and opens it again.
fn reopened(review: Review) -> Review {
  create("work", :blank)
  var known = read_document("work").1
  save_document("work", review.document(), edit known)
  Review.open(read_document("work").0, review.samples)
}

test "an approved mapping comes back as it was saved, with its approval" (
  title: Text,
  by: Name,
  room: Room,
  role: Role,
  lookup: CodeTable,
  amount: AmountRule,
) {
  var plan = towns()
  plan.title = title
  date = DateRule { from: "DD/MM/YY", to: "YYYYMMDD", first_year: 1950 }
  chain: List<Step> = [
    :amount(amount),
    :date(date),
    :replace(CodeTable { codes: with_blank(as_typed(lookup.codes)), default: lookup.default }),
    :trim,
    :capitals,
    :remove_accents,
    :strip_zeros,
    :pad_zeros,
    :replace(CodeTable { default: "1" }),
    :shorten,
  ]

  plan.new_fields[1] = NewField { name: "name", room, role, pieces: [Piece.plain("NAME")], chain }
  var review = review_of(plan, ["001        "])
  review.approve(by, Clock.now())
  expect reopened(review).document() == review.document()
}

test "any pieces come back as they were saved" (drawn: List<Piece>) {
  var plan = towns()
  plan.old_fields[1].width = room.max_width
  plan.new_fields[1].chain = [:date(DateRule { from: "DD/MM/YYYY", to: "YYYYMMDD" })]
  plan.new_fields[1].pieces = drawn.map(piece => {
    :reads(reading) = piece else return piece
    chain = reading.chain.map(step => match step {
      :replace(lookup) => Step.replace(CodeTable { ..lookup, codes: as_typed(lookup.codes) })
      else => step
    })

    :reads(Reading { ..reading, old_field: reading.old_field.map(_ => "NAME"), chain })
  })

  expect reopened(review_of(plan, [])).mapping == plan
}

// The form takes a code's padding off.
fn as_typed(drawn: Map<Text, Text>) -> Map<Text, Text> {
  var typed = Map<Text, Text>()
  for code, replacement in drawn { typed[without_padding(code)] = replacement }
  typed
}

// The sample's name is blank, and has to convert for the mapping to be approved.
fn with_blank(take codes: Map<Text, Text>) -> Map<Text, Text> {
  codes[""] = "none"
  codes
}

test "a blank default isn't the same as none, once it's saved" {
  default: Text? = each(none, some(""))
  var plan = towns()
  plan.new_fields[1].role = :optional
  plan.new_fields[1].chain = [:replace(CodeTable { default })]
  review = reopened(review_of(plan, ["001Rabat   "]))
  expect review.mapping == plan and review.trial.rejected == if default is none { 1 } else { 0 }
}

test "a spare copy never replaces an earlier one" {
  (first, second) = (Document { mapping: towns() }, Document { mapping: Mapping { title: "T" } })
  io.make_folders("work")
  expect save_spare_copy("work", first) == "unsaved-1.json"
  expect save_spare_copy("work", second) == "unsaved-2.json"
  expect io.read_text("work/unsaved-1.json") == encode(first)
  expect io.read_text("work/unsaved-2.json") == encode(second)
}

test "any hidings come back as they were saved" (hidings: List<Hiding>) {
  var review = review_of(towns(), [])
  review.set_hidings(hidings)
  expect reopened(review).hidings == hidings
}

test "a file says nothing of hiding while nothing is hidden" {
  expect not encode(Document { mapping: towns() }).contains("hidden")
}

// The fingerprint is the SHA-256 of [{"before":"Tanger","note":"needs 6 bytes"}].
const saved_hiding = `
  "hidden": [{
    "subject": {"new_field": "name"},
    "kind": {"refused": "too_long"},
    "fingerprint": "af3ad7910d07cebe9ef614cbb5ba919c8e7bcdb0c06e2cdd46b9ba188613128c"
  }]
  `

test "what an earlier run has hidden is still hidden" {
  io.make_folders("work")
  io.save("work/mapping.json", json.encode(towns()).trim_suffix("}") + "," + saved_hiding + "}")
  samples = review_of(towns(), ["001Tanger  "]).samples
  expect Review.open(read_document("work").0, samples).is_hidden == [true]
}
