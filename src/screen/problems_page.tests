import ./driver { open, table_lines, with_two_hidden }
import /test/keystrokes { down, end, erase, region_in_key, to_problem, up }

const telex = "TELEX not carried over loses detail 5"
const long_names = "name shortened loses detail 7"

test "hidden problems leave the list, and the counts stay" {
  var user = open(:branches)
  (all, tallies, records) = (user.rows(), table_lines(user.press("1")), user.press("3"))
  expect all.size == 11 and not user.press("2").contains("hidden")

  user = with_two_hidden()
  expect user.rows() == all.filter(row => row != telex and row != long_names)
  expect user.rows().size == 9 and user.words().contains("2 hidden")
  expect user.words().contains("26 records: 19 converted 7 rejected 12 shortened 2 keys collide")
  expect table_lines(user.press("1")) == tallies
  expect user.press("3").lines()[..23] == records.lines()[..23]
}

test "hiding selects the next problem, or else the last, and u goes back to the hidden one" {
  var user = open(:branches)
  expect user.words("2h").contains(`"090902Tiznit"`)
  expect user.words(end + "h").contains(`#1 "الدار البيضاء المعاريف" →`)
  expect user.words("1u").contains(`#1 "21001"`)
  expect user.words("u").contains(`#15 "07| 417" → "00417"`) and user.rows().size == 11
}

test "h hides the problem whose examples have the focus" {
  var user = open(:branches)
  expect user.words("2" + end + "\th").contains("1 hidden") and not user.rows().has(telex)
}

test "other results list a hidden problem again, and one that has gone isn't counted" {
  var user = with_two_hidden()
  widen = "1" + down + down + "e\t\t" + erase
  expect user.words(widen + "25\r2").contains("1 hidden")
  expect user.rows().has(long_names) and not user.rows().has(telex)
  expect user.words("u2").contains("2 hidden") and not user.rows().has(long_names)
  expect user.words(widen.replace(down, "") + "40\r2").contains("1 hidden")
  expect user.words(widen.replace(down, "") + "24\r2").contains("2 hidden")
}

test "a renamed old field's problem is listed again" {
  var user = with_two_hidden()
  expect user.words("4" + end + "e2\r2").contains("1 hidden")
  expect user.rows().has(telex.replace("TELEX", "TELEX2"))
}

test "the page doesn't say that there are no problems while they're hidden" {
  var user = open(:branches)
  shown = user.words("2" + "h".repeat(12))
  expect shown.contains("11 hidden") and not shown.contains("no problems")
  expect user.state.earlier.size == 11

  user = open(:blank)
  expect user.words("2h").contains("The samples show no problems.")
}

test "undoing a hiding keeps the approval, whether that came before it or after" {
  var user = open(:branches)
  _ = user.press(region_in_key + each("aSalma\r2h", "2haSalma\r"))
  approval = user.state.review.approval
  shown = user.words("u")
  expect shown.contains("Approved by Salma") and not shown.contains("hidden")
  expect user.state.review.approval == approval
}

test "after hiding, the counts go on showing what the last edit did" {
  var user = open(:branches)
  expect user.words(region_in_key + "2h").contains("0 keys collide (-2)")
  expect user.words("u").contains("0 keys collide (-2)")
}

test "whoever approves is told of the hidden problems too" {
  var user = with_two_hidden()
  expect user.words(region_in_key + "a").contains("10 problems and 7 rejected")
}

test "s shows the hidden problems in their places, and h brings one back" {
  var user = open(:branches)
  all = user.rows()
  user = with_two_hidden()
  expect user.words("s").contains("2 hidden")
  expect user.rows()
    == all.map(row => if row == telex or row == long_names { "{row} hidden" } else { copy row })

  expect user.words(end + "hs").contains("1 hidden")
  expect user.rows() == all.filter(row => row != long_names)
  expect user.words("u").contains("2 hidden") and user.rows().size == 9
}

test "s keeps the same problem selected" {
  var user = with_two_hidden()
  example = `#1 "الدار البيضاء المعاريف" →`
  expect user.words(end + "s").contains(example) and user.words("s").contains(example)
}

test "s shows problems that are all hidden, and u leaves them in sight" {
  var user = open(:branches)
  expect user.words("2" + "h".repeat(11) + "su").contains("10 hidden") and user.rows().size == 11
}

test "h and s are in the bottom line, with all of the other keys" {
  var user = open(:branches)
  expect user.words("2").lines()[23] == "h hide s show all a approve q quit"
  expect user.words("hs" + up).lines()[23] == "h bring back s stop showing a approve u undo q quit"
}

test "the word hidden is in sight beside the longest name, problem and effect" {
  var user = open(:branches)
  _ = user.press(down + down + "e" + "x".repeat(90) + "\r" + to_problem(1) + "hs")
  expect user.rows()[1].ends_with("rejects the record 1 hidden")
}

test "a hidden collision still blocks approval, and a says that it's hidden" {
  var user = open(:branches)
  shown = user.words("2h1a")
  expect shown.contains("Blocked: different keys become equal")
  expect shown.contains(
    "It can't be approved: different keys become equal. That problem is hidden."
  )
  expect user.words("s" + up).contains(`#15 "07| 417" → "00417"`)
  expect not user.words("a").contains("is hidden")
}
