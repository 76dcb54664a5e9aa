import ./driver { Driver, open }
import /test/keystrokes { down, erase, escape, left, right }

// Opens the table of the branches' statuses, which has A and F, but not the samples' T.
fn open_statuses() -> Driver {
  var user = open(:branches)
  _ = user.press(down.repeat(5) + "\r\r")
  user
}

test "an unknown code is listed, and can be given a replacement" {
  var user = open_statuses()
  expect user.words().contains(`"A" "OPEN" 21`) and user.words().contains(`"T" unknown 2`)
  shown = user.words(down + down + "\rPAUSED\r")
  expect shown.contains(`"T" "PAUSED" 2`) and shown.contains("5 rejected (-2)")
  expect user.words("d").contains(`"T" unknown 2`)
  expect user.words("u").contains(`"T" "PAUSED" 2`)
  expect user.words(escape).contains("1. 3 codes")
}

test "there's no default until one is chosen, and it can be taken away" {
  var user = open_statuses()
  expect user.words("f\r").contains("unknown ones are rejected")
  expect user.words("f\tOTHER\r").contains("To use that default, choose")
  expect user.state.code_table().default is none
  shown = user.words("\t" + right + "\r")
  expect shown.contains(`"T" unknown: "OTHER" by default`) and shown.contains("5 rejected (-2)")
  expect shown.contains("2 records: given the default")
  expect user.words("f" + left + "\r").contains("7 rejected (+2)")
}

test "a code can't be entered twice, and renaming one removes the old one" {
  var user = open_statuses()
  expect user.words("nF \tX\r").contains(`"F" is already in the table.`)
  _ = user.press(escape)
  expect user.words("\r\t" + erase + "Z\r").contains(`"A" unknown 21`)
  expect user.state.code_table().codes.keys() == ["F", "Z"] and user.state.cursor.code == 3
}

test "a new table opens with the codes that reach it, and replaces none of them" {
  var user = open(:branches)
  shown = user.words("\rnr")
  expect shown.contains(`"0101" unknown 1`) and shown.contains("0 converted (-19)")
  expect user.state.code_rows.any(row => row.code == "417")
}

test "Enter alone doesn't turn an unknown code into a blank, but a space does" {
  var user = open_statuses()
  expect user.words(down + down + "\r\r").contains("Type the new code, or a space for a blank.")
  expect not user.state.code_table().codes.has("T")
  expect user.words(" \r").contains(`"T" "" 2`)

  // The form for a code that's already blank can be accepted as it is.
  _ = user.press("\r\r")
  expect user.state.form is none and user.state.earlier.size == 1
}
