import ./driver { Driver, open }
import /test/keystrokes { down, region_in_key }

test "the top of the screen has the counts, and what blocks approval" {
  var user = open(:branches)
  shown = user.words()
  expect shown.contains("Blocked: different keys become equal")
  expect shown.contains("26 records: 19 converted 7 rejected 12 shortened 2 keys collide")
}

test "the table counts each field's problems, and shows those of the selected one" {
  var user = open(:branches)
  shown = user.words(down + down)
  expect shown.contains("name 24 bytes NOM trim › shorten 1 7 2")
  expect shown.contains(`#2 "Casablanca Boulevard Mohammed V" → "Casablanca Boulevard Moh"`)
}

test "the problems page shows the examples of the selected problem" {
  var user = open(:branches)
  expect user.words("2").contains(`#15 "07| 417" → "00417"`)
  expect user.words(down).contains(`#26 "090902Tiznit" has 12 characters, not 84`)
}

test "the records page shows each field of a record, and n goes round the rejected ones" {
  var user = open(:branches)
  expect user.words("3").contains(`opened_on "150362" → "1962-03-15"`)
  expect user.words("n").contains(`opened_on "310499" → not a date`)
  expect user.words("nnnnnn").contains("has 12 characters, not 84")
  expect user.words("n").contains("Record 8")
}

test "every page can be drawn with nothing in it" {
  var user = open(:blank)
  expect user.words("{each(1..=Tab.all.size)}").contains("0 records")
}

test "a collision refuses approval, and shows the keys" {
  var user = open(:products)
  shown = user.words("a")
  expect shown.contains("It can't be approved: different keys become equal.")
  expect shown.contains(`"EPARGN02" → "EPARGN"`) and shown.contains(`"cbgold " → "CBGOLD"`)
  expect not user.words(down).contains("can't be approved")
}

fn approved_branches() -> Driver {
  var user = open(:branches)
  _ = user.press(region_in_key + "aSalma\r")
  user
}

test "an approval needs a name, and says what remains" {
  var user = open(:branches)
  shown = user.words(region_in_key + "a\r")
  expect shown.contains("10 problems and 7 rejected")
    and shown.contains("Your name can't be blank.")
  expect user.words("Salma\r").contains("Approved by Salma on 1970-01-01")
}

test "a name with nothing to see can't approve" {
  var user = open(:branches)
  name = each("\u{200b}", "\u{3164}", "\u{ad}")
  shown = user.words(region_in_key + "a{name}\r")
  expect shown.contains("Your name can't be blank.")
}

test "any edit withdraws the approval, and undoing it brings that back" {
  var user = approved_branches()
  shown = user.words(each("J", "\rnt", "\r\rd", "4ex\r", "ptx\r", "pd", "p\rnt", "pe\t1\t1\r"))
  expect shown.contains("That change withdrew the approval.") and not shown.contains("Approved by")
  expect user.words("u").contains("Approved by Salma")
}

test "undoing the edit that ended a collision blocks it again" {
  var user = approved_branches()
  expect user.words("u").contains("Blocked") and user.state.review.approval is none
}
