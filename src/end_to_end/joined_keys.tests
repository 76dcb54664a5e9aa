// A key that's joined from several pieces.
import server/scenarios { HostProcess }
import ./branches { branch_export, open_branches }
import ./program { counts, open, press, quit, screen, with_folder }
import /test/keystrokes { down, erase, right }

// Gives `branch_id` 6 bytes, and the pieces REGION and a padded AGENCE.
fn join_key(program: HostProcess) {
  press(program, "e\t\t{erase}6\rp\rnp1pn{right}\rK", `Record 1, joined: "060101"`)
}

test "a key that's joined from two old fields is approved, exported and kept" with scenarios {
  with_folder(() => {
    program = open_branches()
    join_key(program)
    press(program, right.repeat(8), `Record 9, joined: "040417"`)
    press(program, right.repeat(6), `Record 15, joined: "070417"`)
    expect counts(program) == "26 records: 19 converted 7 rejected 12 shortened 0 keys collide"
    press(program, "1aSalma\rx", "Exported")
    expect not screen(program).contains("region (key)") and quit(program) == 0

    page = branch_export() else panic("it was exported")
    cells = page.replace("</bdi></td><td><bdi>", "|")
    expect cells.contains("1|REGION|1–2|2 bytes|<")
    expect cells.contains("2|AGENCE|1–4|4 bytes|pad with zeros<")
    expect screen(open("bank")).contains("Approved by Salma")
  })
}

test "a piece follows its old field's name, and outlasts the field" with scenarios {
  with_folder(() => {
    program = open_branches()
    join_key(program)
    press(program, "4" + down + "e{erase}GUICHET\r1", "REGION + GUICHET")
    expect counts(program) == "26 records: 19 converted 7 rejected 12 shortened 0 keys collide"
    press(program, "4d1", "REGION + none")
    press(program, "a", "It can't be approved: a new field has no source.")
    press(program, "u1p", "2. GUICHET (4 bytes) › pad with zeros")
    expect screen(program).contains("Ready to approve")
  })
}
