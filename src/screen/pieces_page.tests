import ./driver { Driver, open }
import /test/keystrokes { down, end, erase, escape, left, new_piece, right, up }

// Gives `phone` 13 bytes, and the pieces "+212" and TEL 2–10.
fn with_phone() -> Driver {
  var user = open(:branches)
  _ = user.press(down.repeat(6) + "e\t\t" + erase + "13\rpe\t2\t10\rt+212\rK")
  user
}

test "each piece shows what it reads and gives, and the arrows change the record" {
  var user = with_phone()
  shown = user.words()
  expect shown.contains(`Record 1, joined: "+212500000101"`)
  expect shown.contains(`1. "+212"`) and shown.contains("2. TEL 2–10")
  expect shown.contains(`"500000101" → "500000101"`)
  expect user.words(left).contains("Record 26 has no value to try.")
  expect user.words(left.repeat(5)).contains(`Record 21, joined: ""`)
  expect user.words(left.repeat(8)).contains(`Record 13, joined: ""`)
  expect user.words(escape).contains(`phone 13 bytes "+212" + TEL 2–10 trim · · ·`)
  expect user.words("3" + up.repeat(12) + "\t" + end)
    .contains(`phone "500000101" → "+212500000101"`)
}

test "a phone's first digit isn't carried over, until another new field reads it" {
  var user = with_phone()
  expect user.words("2" + end).contains("TEL 1–1 not carried over loses detail 23")
  _ = user.press("1ntrunk\t\t1\t\t" + right + "\rp" + new_piece(7, "1", "1"))
  shown = user.words("2" + end)
  expect shown.contains("TELEX not carried over") and not shown.contains("TEL 1–1")
}

test "fixed text doesn't fill a required field for a record that has nothing" {
  var user = with_phone()
  shown = user.words(escape)
  expect shown.contains("19 converted")
  required = user.words("e" + up + left + "\r")
  expect required.contains("18 converted") and required.contains("2 records: blank")
  expect required.contains(`#13 #21 ""`)
}

test "a field of only fixed text has no problems, but can't be the key" {
  var user = open(:branches)
  before = user.state.review.counts()
  expect user.words("ncountry\t\t2\rptMA\r").contains("No problems in the samples.")
  expect user.state.review.counts() == before
  _ = user.press(escape)
  shown = user.words("e" + up + left + "\r" + up + "e" + up + right + "\r")
  expect shown.contains(`country (key) 2 bytes "MA"`) and user.state.review.counts().colliding == 26
}

test "pieces can be changed, moved and deleted, and each edit can be undone" {
  var user = with_phone()
  before = copy user.state.review.mapping
  expect user.words("e \r").contains(`joined: "+212 500000101"`)
  expect user.words("J").contains(`joined: "500000101+212 "`)
  expect user.words(up + "e\t" + erase + "\t" + erase + "\r").contains(`joined: "0500000101+212 "`)
  expect user.words("dd").contains("joined: no source")
  expect user.words("uuuuu").contains(`joined: "+212500000101"`)
  expect user.state.review.mapping == before
}

test "accepting a piece's form as it is isn't an edit" {
  var user = with_phone()
  edits = user.state.earlier.size
  _ = user.press("e\r" + down + "e\r")
  expect user.state.form is none and user.state.earlier.size == edits
}

test "the form refuses a part that's backwards or outside its field" {
  var user = open(:blank)
  _ = user.press("4nA\t3\r1nid\t\t3\rp")
  (first, last, message): (Str, Str, Str) = each(
    ("0", "2", "First position has to be a whole number from 1 to 3."),
    ("3", "2", "Last position has to be a whole number from 3 to 3."),
    ("2", "4", "Last position has to be a whole number from 2 to 3."),
    ("2", "", "Last position has to be a whole number from 2 to 3."),
  )

  expect user.words(new_piece(1, first, last)).contains(message)
  expect user.state.field().pieces.is_empty()
}

test "a piece whose old field was deleted keeps its part, and can be given another" {
  var user = with_phone()
  _ = user.press("4" + down.repeat(6) + "d")
  expect user.words("1p").contains("2. none 2–10")
  expect user.words(down + "e" + right + "\r").contains("Last position has to be")
  expect user.words(right + right + "\r").contains("2. NOM 2–10")
}

test "a piece has its own steps, which work to its own width" {
  var user = open(:branches)
  shown = user.words("p\rnp" + left.repeat(12))
  expect shown.contains("Steps from AGENCE to piece 1 of branch_id (4 bytes)")
  expect shown.contains(`Record 15 has " 417"`) and shown.contains(`1. pad with zeros "0417"`)
  _ = user.press("nzKncd")
  expect user.state.field().pieces[0].chain() == [:strip_zeros, :pad_zeros]
  expect user.state.field().chain == [:trim, :pad_zeros]

  expect user.words(escape).contains("1. AGENCE (4 bytes) › strip zeros › pad with zeros")
  expect user.words("e\t\t\t5\r").contains(`" 417" → "00417"`)
  expect user.words("uu").contains("Steps from AGENCE to piece 1 of branch_id (4 bytes)")
  expect user.words("1\r").contains("Steps from AGENCE to branch_id (5 bytes)")
}

test "a piece's table lists the codes that reach it, and has its own default" {
  var user = with_phone()
  _ = user.press(new_piece(1, "1", "1"))
  shown = user.words("\rnr")
  expect shown.contains("Codes for piece 2 of phone: unknown ones are rejected")
  expect shown.contains(`"0" unknown 24`) and shown.contains(`"9" unknown 1`)
  expect user.words("\r \r").contains("19 converted (+19)")
  expect user.words("f" + right + "\t \r").contains("1 record: given the default")
  _ = user.press(escape)
  expect user.words(escape).contains(`2. REGION 1–1 (1 bytes) › 1 code, default ""`)
  expect user.state.field().chain == [:trim]
}

test "two shortened pieces count once for their record" {
  var user = open(:branches)
  _ = user.press(down + down + "pe\t\t\t10\r\rns")
  _ = user.press(escape)
  _ = user.press("t / \r" + new_piece(4, width: "10") + "\rns")
  shown = user.words(escape)
  expect shown.contains(`Record 1, joined: "Casablanca / الدار" shortened`)
  expect shown.contains(`"Casablanca Maârif" → "Casablanca" shortened`)
  expect shown.contains(`"الدار البيضاء المعاريف" → "الدار" shortened`)
  expect user.state.review.counts().shortened == 29
  expect user.words(escape).contains(`name 24 bytes NOM + " / " + NOM_AR trim › shorten · 24`)
}

test "the widest value and a long name leave room for the pieces, and for a part's positions" {
  var user = open(:blank)
  user.state.replace_samples(["1" + "x".repeat(9998)])
  _ = user.press("4nA_VERY_LONG_NAME_OF_A_FIELD\t9999\r1nid\t\t9999\rp")
  shown = user.words(new_piece(1, "2", "9999") + "t!\r")
  expect shown.contains(`Record 1, joined: "xxx`) and shown.contains(`→ "xxx`)
  expect shown.contains("1. A_VERY_LONG_NAME_OF_A_FIELD 2–9999") and shown.contains(`2. "!"`)
  expect user.words("2").contains("Examples of A_VERY_LONG_NAME_OF_A_FIELD 1–1")
}
