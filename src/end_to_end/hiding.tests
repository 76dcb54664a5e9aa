// What's hidden is saved, and changes neither the approval nor the export.
import json
import server/scenarios { becomes_true, read_file, remove_file, write_file }
import ./branches {
  branch_export, branch_mapping, branch_samples, export_file, open_branches, put_region_in_key,
  samples_file,
}
import ./program { approve, counts, open, press, quit, saved_fields, screen, with_folder }
import /test/keystrokes { end, to_problem }

// The keys that hide this row of the problems page, counting from 0.
fn hide(row: Size) -> Text { to_problem(row) + "h" }

// Gives the fourth branch another ETAT.
fn set_state(from: Str, to: Str) {
  write_file(samples_file, branch_samples().replace("290288{from}", "290288{to}"))
}

fn saved_approval() -> Text {
  saved = branch_mapping()
  json.parse(saved).at("approval").json() catch e { panic("{e}") }
}

test "what's hidden is saved at once, and is out of sight the next time" with scenarios {
  with_folder(() => {
    first = open_branches()
    press(first, hide(10) + hide(7) + "s", "stop showing")
    first.signal(:kill)

    second = open("bank")
    press(second, "2" + end, "2 hidden")
    shown = screen(second).words().list().join(" ")
    expect shown.contains("name_ar shortened") and not shown.contains("name shortened")
    expect not shown.contains("TELEX")
    expect counts(second) == "26 records: 19 converted 7 rejected 12 shortened 2 keys collide"
  })
}

test "undoing a hiding is saved at once" with scenarios {
  with_folder(() => {
    first = open()
    press(first, "2h", "1 hidden")
    press(first, "u", "too long")
    first.signal(:kill)
    press(open(), "2", "too long")
  })
}

test "a hidden code stays hidden in another record, and another code lists it again"
    with scenarios {
  with_folder(() => {
    program = open_branches()
    press(program, hide(5), "1 hidden")
    set_state("A", "T")
    press(program, "r", "8 rejected")
    expect screen(program).contains("1 hidden") and not screen(program).contains("status")

    set_state("T", "X")
    press(program, "r" + to_problem(5), `#4   "X"`)
    shown = screen(program).words().list().join(" ")
    expect shown.contains("status unknown code rejects the record 3")
    expect shown.contains(`#16 #23 "T"`) and not shown.contains("hidden")
  })
}

test "hiding keeps the approval, and the export has the hidden problem" with scenarios {
  with_folder(() => {
    first = open_branches()
    put_region_in_key(first)
    approve(first)
    press(first, "x", "Exported")
    page = branch_export() else panic("it was exported")
    approval = saved_approval()
    remove_file(export_file)
    press(first, hide(9), "1 hidden")
    expect screen(first).contains("Approved by Salma") and quit(first) == 0

    second = open("bank")
    press(second, "2x", "Exported agreed-mapping.html, with 10 problems.")
    expect screen(second).contains("Approved by Salma") and screen(second).contains("1 hidden")
    expect saved_approval() == approval
    expect branch_export() == page and page.contains("TELEX: not carried over")
  })
}

test "of one analyst who hides and one who edits at once, neither's work is lost" with scenarios {
  with_folder(() => {
    programs = [open(), open()]
    programs[0].type_text("2h")
    programs[1].type_text("d")
    expect becomes_true(
      5s,
      () => programs.any(program => screen(program).contains("Not saved: someone else")),
    )
    expect programs.map(program => quit(program) else panic("it didn't end")).sorted() == [0, 1]
    kept = ["work/mapping.json", "work/unsaved-1.json"].map(file => {
      (saved_fields(file), read_file(file)?.contains("hidden") == true)
    })

    expect kept.sorted() == [(["id", "name"], true), (["name"], false)]
  })
}
