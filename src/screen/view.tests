import ./driver { down, open }

test "the top of the screen has the counts, and what blocks approval" {
  var user = open(:branches)
  shown = user.words()
  expect shown.contains("Blocked: different keys become equal")
  expect shown.contains("26 records: 19 converted 7 rejected 12 shortened 2 keys collide")
}

test "the table counts each field's problems, and shows those of the selected one" {
  var user = open(:branches)
  shown = user.words(down + down)
  expect shown.contains("name 24 bytes NOM trim › shorten 1 7 2")
  expect shown.contains(`#2 "Casablanca Boulevard Mohammed V" → "Casablanca Boulevard Moh"`)
}

test "the problems page shows the examples of the selected problem" {
  var user = open(:branches)
  expect user.words("2").contains(`#15 "07| 417" → "00417"`)
  expect user.words(down).contains(`#26 "090902Tiznit" has 12 characters, not 84`)
}

test "the records page shows each field of a record, and n goes round the rejected ones" {
  var user = open(:branches)
  expect user.words("3").contains(`opened_on "150362" → "1962-03-15"`)
  expect user.words("n").contains(`opened_on "310499" → not a date`)
  expect user.words("nnnnnn").contains("has 12 characters, not 84")
  expect user.words("n").contains("Record 8")
}

test "every page can be drawn with nothing in it" {
  var user = open(:blank)
  expect user.words("{each(1..=Tab.all.size)}").contains("0 records")
}
