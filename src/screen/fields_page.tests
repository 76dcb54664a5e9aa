import ./driver { down, open }

test "deleting a field reruns the samples and shows the difference, and u brings it back" {
  var user = open(:branches)
  before = user.state.review.mapping
  expect user.words(down.repeat(5) + "d").contains("21 converted (+2) 5 rejected (-2)")
  expect user.words("2" + down.repeat(20)).contains("ETAT not carried over")
  expect user.words("u").contains("19 converted (-2) 7 rejected (+2)")
  expect user.state.review.mapping == before
}

test "J and K move a field, and stop at the ends" {
  var user = open(:branches)
  _ = user.press("KJJK")
  expect user.state.review.mapping.new_fields[..3].map(field => field.name)
    == ["region", "branch_id", "name"]
}

test "every field can be deleted" {
  var user = open(:products)
  expect user.words("d".repeat(9)).contains("both layouts need a key")
}
