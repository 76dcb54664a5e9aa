import ../amounts { AmountRule }
import ../codes { CodeTable }
import ../mapping { NewField }
import ../pieces { Piece }
import ../room { Room }
import ../steps { Step }
import ./driver { open }
import /test/keystrokes { down, erase, escape, left, region_in_key, right, up }

test "deleting a field reruns the samples and shows the difference, and u brings it back" {
  var user = open(:branches)
  before = user.state.review.mapping
  expect user.words(down.repeat(5) + "d").contains("21 converted (+2) 5 rejected (-2)")
  expect user.words("2" + down.repeat(20)).contains("ETAT not carried over")
  expect user.words("u").contains("19 converted (-2) 7 rejected (+2)")
  expect user.state.review.mapping == before
}

test "J and K move a field, and stop at the ends" {
  var user = open(:branches)
  _ = user.press("KJJK")
  expect user.state.review.mapping.new_fields[..3].map(field => field.name)
    == ["region", "branch_id", "name"]
}

test "every field can be deleted" {
  var user = open(:products)
  expect user.words("d".repeat(9)).contains("both layouts need a key")
}

test "making the region part of the key ends the collision" {
  var user = open(:branches)
  shown = user.words(region_in_key)
  expect shown.contains("region (key) 3 bytes REGION 9 codes")
  expect shown.contains("0 keys collide (-2)") and shown.contains("Ready to approve")
}

test "Up, Down and Tab each lead to a form's last input" {
  var user = open(:branches)
  _ = user.press("e" + each(up, down.repeat(4), "\t".repeat(4)) + right + "\r")
  expect user.state.field().role is :required
}

test "counting characters instead of bytes keeps the Arabic names whole" {
  var user = open(:branches)
  expect user.words(down.repeat(3) + "e\t\t\t" + right + "\r").contains("7 shortened (-5)")
}

test "a new field goes below the selected one" {
  var user = open(:branches)
  shown = user.words("ntelex\t" + left + "\t5\t\t" + right + "\r")
  expect shown.contains("What happens to telex") and shown.contains("19 converted")
  expect user.state.review.mapping.new_fields[1] == NewField {
    name: "telex",
    room: Room { width: 5 },
    role: :optional,
    pieces: [Piece.plain("TELEX")],
  }
}

test "a wrong answer keeps the form open, and changes nothing" {
  var user = open(:branches)
  expect user.words("e" + erase + "\r").contains("Name can't be blank.")
  expect user.words("region\r").contains("already a field called region")
  expect user.words("2\t\t" + erase + each("0", "10000", "-1", "x", "9".repeat(30)) + "\r")
    .contains("from 1 to 9999")
  expect not user.words(escape).contains("Counted in") and user.state.earlier.is_empty()
}

test "accepting a form as it is isn't an edit" {
  var user = open(:products)
  _ = user.press(down.repeat(each(0..7)) + "e\r")
  expect user.state.form is none and user.state.earlier.is_empty()
}

test "a field's form keeps its pieces, unless another source is chosen" {
  var user = open(:branches)
  user.state.revise((edit plan) => plan.new_fields[0].pieces.insert(0, :fixed("B")))
  expect user.words("e").contains(`its pieces: "B" + AGENCE`)
  expect user.words("2\r").contains(`branch_id2 (key) 5 bytes "B" + AGENCE trim`)
  expect user.words("e\t" + right + right + "\r").contains("5 bytes REGION trim")
}

// Returns what the screen shows under Fail, Lose and Merge.
fn tallies(shown: Str, name: Str) -> List<Text> {
  row = shown.lines().first_where(line => line.starts_with("│{name} ")) else panic("it has no row")
  cells = row.replace("│", " ").replace("┃", " ")
  cells.words().list().last_items(3).map(word => word.replace("·", "0"))
}

test "a record that loses two things counts once under Lose, and under each of its problems" {
  var user = open(:products)
  shown = user.words()
  expect ["label", "product_id", "rate"].map(name => copy tallies(shown, name)[1])
    == ["12", "2", "2"]
  listed = user.words("2" + down.repeat(9))
  expect listed.contains("label accents removed loses detail 12")
  expect listed.contains("label shortened loses detail 2")
}

table Lossy      | step: Step {
  remove_accents | :remove_accents
  pad_zeros      | :pad_zeros
  shorten        | :shorten
  amount         | :amount(AmountRule { old_places: 4, new_places: 1 })
  default        | :replace(CodeTable { default: "Inconnu à ce jour" })
}

type SmallWidth = Int where 1 <= it <= 30

test "Fail, Lose and Merge each count the records that are listed, once" (
  field: u8,
  chain: List<Lossy>,
  width: SmallWidth,
) {
  var user = open(:products)
  at = field % user.state.review.mapping.new_fields.size
  user.state.revise((edit plan) => {
    plan.new_fields[at].room.width = width
    plan.new_fields[at].chain = chain.map(each => each.step)
  })

  name = copy user.state.review.mapping.new_fields[at].name
  var failing = Set<Size>(), losing = Set<Size>(), merged = Set<Size>()
  for problem in user.state.review.problems.value {
    if problem.subject != :new_field(name) { continue }
    for example in problem.examples {
      match problem.kind {
        :refused(_) => failing.extend(example.records)
        :lost(_) => losing.extend(example.records)
        else => merged.extend(example.records)
      }
    }
  }

  expect tallies(user.words(down.repeat(at)), name)
    == ["{failing.size}", "{losing.size}", "{merged.size}"]
  expect losing.size == user.state.review.trial.outcomes.count(outcome => {
    outcome is :read(record) and record.cells[at] is :filled(value) and not value.losses.is_empty()
  })
}
