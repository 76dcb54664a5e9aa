import ../examples { part_of }
import ./driver { open }
import /test/keystrokes { down, erase, left, new_piece, right }

test "each old field shows its place, its use and its value" {
  var user = open(:branches)
  shown = user.words("4")
  expect shown.contains(`AGENCE (key) 3–6 branch_id "0101"`)
  expect shown.contains(`TELEX 80–84 nowhere "21001"`)
  expect user.words(left).contains("84 characters, and record 26 has 12.")
}

test "a line that's too short shows just what it has, with no spaces added" {
  var user = open(:branches)
  shown = user.press("4" + left)
  expect shown.contains("record 26 has 12.")
  expect shown.lines().filter_map(line => line.split('"').get(1))
    == ["09", "0902", "Tiznit", "", "", "", "", ""]
}

test "an old field shows every new field that it goes to, each once" {
  var user = open(:branches)
  _ = user.press("p" + new_piece(1) + new_piece(1, "1", "1"))
  _ = user.press("1" + down.repeat(4) + "p" + new_piece(1, "2", "2"))
  expect user.words("4").contains("REGION goes to branch_id, region, opened_on.")
}

test "pieces follow an old field that's moved" {
  var user = open(:branches)
  _ = user.press("p" + new_piece(1, "2", "2"))
  expect user.words("4J1p").contains(`2. REGION 2–2`) and user.words().contains(`joined: "06011"`)
}

test "a renamed field is still the source of what it fed" {
  var user = open(:branches)
  expect user.words("4e2\r").contains("19 converted 7 rejected")
  expect user.state.review.mapping.new_fields[1].plain_source() == "REGION2"
  expect user.words("e" + erase + "NOM\r").contains("already a field called NOM")
}

test "deleting an old field leaves what it fed with no source" {
  var user = open(:branches)
  expect user.words("4" + down + down + "d").contains("0 converted (-19)")
  expect user.words("1").contains("name 24 bytes none")
}

test "an old field can't be narrowed so that a part falls outside it, even as it's renamed" {
  var user = open(:branches)
  user.state.revise((edit plan) => plan.new_fields[2].pieces = [part_of("AGENCE", 1, 2)])
  before = copy user.state.review.mapping
  name = each("AGENCE", "GUICHET")
  expect user.words("4" + down + "e" + erase + name + "\t" + erase + "1\r")
    .contains("name reads {name} 1–2, which doesn't fit")
  expect user.state.review.mapping == before
  expect user.words(erase + "2\r").contains("{name} (key) 3–4")
}

test "a whole mapping can be entered from nothing" {
  var user = open(:blank)
  _ = user.press("4nCODE\t3\t" + right + "\rnNAME\t8\rJKt" + erase + "Towns\r")
  _ = user.press("1nid\t" + left + "\t3\t\t" + left + "\r")
  plan = user.state.review.mapping
  expect plan.title == "Towns" and plan.old_fields.map(field => field.name) == ["NAME", "CODE"]
  expect plan.new_fields[0].plain_source() == "CODE" and plan.has_keys()
}
