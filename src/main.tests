// These tests run the real main on a simulated machine.
import json
import tasks
import server/scenarios {
  HostProcess, becomes_true, main_host, read_file, remove_file, run_command, write_file,
}
import ./end_to_end/branches {
  branch_export, branch_mapping, branch_samples, export_file, mapping_file, open_branches,
  put_region_in_key, samples_file, samples_with, starter_samples, stripped_samples,
}
import ./end_to_end/program {
  approve, counts, exported, is_blocked, open, press, quit, saved_fields, screen, small_mapping,
  small_samples, with_folder,
}
import /test/keystrokes { down, end, erase, escape, interrupt, region_in_key, right, to_problem }

test "the mapping is shown, and q quits" with scenarios {
  with_folder(() => {
    program = open()
    expect screen(program).contains("Towns") and screen(program).contains("5 bytes")
    expect screen(program).contains("2 converted") and screen(program).contains("1 rejected")
    program.type_text("q")
    expect program.wait_for_exit(5s) == 0
  })
}

test "Ctrl-C isn't a success" with scenarios {
  with_folder(() => {
    program = open()
    program.type_text(interrupt)
    expect program.wait_for_exit(5s) == 130
  })
}

test "it says so if there's no terminal" with scenarios {
  with_folder(() => {
    ended = run_command("work")
    expect ended.exit_code == 1 and ended.stderr.contains("can't use the terminal")
  })
}

test "a file that isn't a mapping is left alone" with scenarios {
  with_folder(() => {
    write_file("work/mapping.json", "shopping list")
    ended = run_command("work")
    expect ended.exit_code == 1 and ended.stderr.contains("isn't a valid mapping")
    expect read_file("work/mapping.json") == "shopping list"
  })
}

test "a file can't list a code with its padding, which no record would match" with scenarios {
  chain = `"chain": [{"replace": {"codes": {"Safi    ": "SAF"}, "default": "OTHER"}}]`
  with_folder(() => {
    write_file("work/mapping.json", small_mapping.replace(`"NAME"}`, "\"NAME\", {chain}}"))
    ended = run_command("work")
    expect ended.exit_code == 1 and ended.stderr.contains("can't end with a space")
  })
}

test "nor can it list one in a piece's table" with scenarios {
  chain = `"chain": [{"replace": {"codes": {"Safi ": "SAF"}}}]`
  pieces = `"pieces": [{"reads": {"old_field": "NAME", ` + chain + "}}]"
  with_folder(() => {
    write_file("work/mapping.json", small_mapping.replace(`"source": "NAME"`, pieces))
    ended = run_command("work")
    expect ended.exit_code == 1 and ended.stderr.contains(`name lists "Safi "`)
  })
}

test "a file with a part outside its old field isn't opened" with scenarios {
  pieces = `"pieces": [{"reads": {"old_field": "NAME", "part": {"first": 8, "last": 9}}}]`
  with_folder(() => {
    write_file("work/mapping.json", small_mapping.replace(`"source": "NAME"`, pieces))
    ended = run_command("work")
    expect ended.exit_code == 1
    expect ended.stderr.contains("name reads NAME 8–9, which doesn't fit in a width of 8")
  })
}

test "a part that no old field could have is refused by its new field's name too" with scenarios {
  ends = each(`"first": 0, "last": 2`, `"first": 3, "last": 2`, `"first": 1, "last": 10000`)
  pieces = `"pieces": [{"reads": {"old_field": "NAME", "part": {` + ends + "}}}]"
  with_folder(() => {
    write_file("work/mapping.json", small_mapping.replace(`"source": "NAME"`, pieces))
    ended = run_command("work")
    expect ended.exit_code == 1 and ended.stderr.contains("in a part that name reads")
  })
}

test "samples that aren't UTF-8 are refused, not guessed at" with scenarios {
  with_folder(() => {
    write_file("work/samples.txt", concat(["001Rabat   \n002F", [u8(0xe8)], "s     \n"]))
    ended = run_command("work")
    expect ended.exit_code == 1 and ended.stderr.contains("line 2 of samples.txt isn't UTF-8")
  })
}

table Expected | starter: Starter | converted: Int | rejected: Int {
  branches     | :branches        | 19             | 7
  products     | :products        | 13             | 5
  blank        | :blank           | 0              | 0
}

test "each starter opens" with scenarios {
  expected = each(Expected.all)
  with_folder(() => {
    shown = screen(open("fresh --new {expected.starter.name}"))
    expect shown.contains("{expected.converted} converted")
    expect shown.contains("{expected.rejected} rejected")
  })
}

test "starting anew never replaces a mapping or its samples" with scenarios {
  with_folder(() => {
    ended = run_command("work --new branches")
    expect ended.exit_code == 1 and ended.stderr.contains("can't start a new mapping")
    expect read_file("work/mapping.json") == small_mapping
    expect read_file("work/samples.txt") == small_samples
  })
}

test "starting anew doesn't put the starter's samples beside another mapping" with scenarios {
  with_folder(() => {
    write_file("work/other/mapping.json", small_mapping)
    expect run_command("work/other --new branches").exit_code == 1
    expect read_file("work/other/samples.txt") is none
  })
}

test "it says how to start if there's no mapping" with scenarios {
  with_folder(() => {
    ended = run_command("elsewhere")
    expect ended.exit_code == 1 and ended.stderr.contains("--new branches")
  })
}

test "looking doesn't change the file" with scenarios {
  with_folder(() => {
    program = open()
    press(program, "3", "Old record")
    expect quit(program) == 0 and read_file("work/mapping.json") == small_mapping
  })
}

test "an edit is saved without being asked, and is there the next time" with scenarios {
  with_folder(() => {
    program = open()
    press(program, down + "d", "3 converted")
    expect becomes_true(1s, () => saved_fields() == ["id"])
    program.signal(:kill)
    expect screen(open()).contains("3 converted")
  })
}

test "an edit is in the file by the time that the screen shows it" with scenarios {
  with_folder(() => {
    program = open()
    program.type_text(down + "d")

    // `press` looks only every 0.4 s, in which a late save could catch up.
    while not screen(program).contains("3 converted") { _ = tasks.sleep(1ms) }
    program.signal(:kill)
    expect saved_fields() == ["id"]
  })
}

test "an edit just before the end is saved, however it ends" with scenarios {
  ending = each("q", interrupt, "signal")
  with_folder(() => {
    program = open()
    press(program, down + "d", "3 converted")
    if ending == "signal" { program.signal(:term) } else { program.type_text(ending) }
    expect program.wait_for_exit(10s) is not none
    expect saved_fields() == ["id"]
  })
}

test "of two analysts who edit at once, one is told, and neither's work is lost" with scenarios {
  with_folder(() => {
    programs = [open(), open()]
    programs[0].type_text("d")
    programs[1].type_text(down + "d")
    expect becomes_true(
      5s,
      () => programs.any(program => screen(program).contains("Not saved: someone else")),
    )
    expect programs.map(program => quit(program) else panic("it didn't end")).sorted() == [0, 1]
    expect [saved_fields(), saved_fields("work/unsaved-1.json")].sorted() == [["id"], ["name"]]
  })
}

test "a full disk is shown, and the save is made once there's room" with scenarios {
  with_folder(() => {
    program = open()
    main_host().edit_disk(disk => disk.free_bytes = 0)
    press(program, "d", "Not saved")
    expect read_file("work/mapping.json") == small_mapping
    main_host().edit_disk(disk => disk.free_bytes = 1 << 30)
    expect becomes_true(5s, () => not screen(program).contains("Not saved"))
    expect saved_fields() == ["name"]
  })
}

test "a mapping that can't be saved anywhere is printed at the end" with scenarios {
  with_folder(() => {
    program = open()
    main_host().edit_disk(disk => disk.free_bytes = 0)
    press(program, "d", "Not saved")
    expect quit(program) == 1 and program.terminal_output().contains(`"new_fields"`)
  })
}

test "an approval is kept, until either file is changed by hand" with scenarios {
  (file, from, to) =
    each(("mapping.json", `"width": 5`, `"width": 6`), ("samples.txt", "Safi", "Taza"))
  with_folder(() => {
    first = open()
    approve(first)
    expect quit(first) == 0
    second = open()
    expect screen(second).contains("Approved by Salma") and quit(second) == 0

    write_file("work/{file}", (read_file("work/{file}") else "").replace(from, to))
    shown = screen(open())
    expect shown.contains("changed since Salma approved") and shown.contains("Ready to approve")
  })
}

test "only an approved mapping is exported" with scenarios {
  with_folder(() => {
    program = open()
    press(program, "x", "Only an approved mapping can be exported.")
    press(program, "aSalma\rJx", "Only an approved mapping can be exported.")
    expect read_file(exported) is none
    press(program, "ux", "Exported agreed-mapping.html, with 1 problem.")
    expect (read_file(exported) else "").contains("Tanger")
  })
}

test "an export that can't be written says so" with scenarios {
  with_folder(() => {
    program = open()
    approve(program)
    write_file("{exported}/in the way", "")
    press(program, "x", "Not exported")
    expect screen(program).contains("agreed-mapping.html") and quit(program) == 0
  })
}

test "a mapping that a colleague has since changed isn't exported" with scenarios {
  with_folder(() => {
    first = open()
    approve(first)
    expect becomes_true(1s, () => (read_file("work/mapping.json") else "").contains("Salma"))
    second = open()
    press(second, "J", "withdrew the approval")
    expect quit(second) == 0
    press(first, "x", "Not exported: someone else has changed mapping.json")
    expect read_file(exported) is none and saved_fields() == ["name", "id"]
  })
}

test "new samples are rerun, and a collision among them takes the approval away" with scenarios {
  with_folder(() => {
    program = open()
    press(program, "\rnt1aSalma\rr", "Read 3 records.")
    expect screen(program).contains("Approved by Salma")

    write_file("work/samples.txt", [u8(0xff)])
    press(program, "r", "weren't reloaded")
    expect screen(program).contains("2 converted")

    write_file("work/samples.txt", " 1 Rabat   \n1  Safi    \n")
    press(program, "r", "Blocked: different keys become equal")
    press(program, "x", "Only an approved mapping can be exported.")
  })
}

test "an approval holds the next time, and its mapping is exported" with scenarios {
  with_folder(() => {
    first = open_branches()
    put_region_in_key(first)
    approve(first)
    expect quit(first) == 0
    program = open("bank")
    expect screen(program).contains("Approved by Salma")
    expect not screen(program).contains("no longer holds")
    press(program, "x", "Exported")
  })
}

// Gives `branch_id` 6 bytes, and the pieces REGION and a padded AGENCE.
fn join_key(program: HostProcess) {
  press(program, "e\t\t{erase}6\rp\rnp1pn{right}\rK", `Record 1, joined: "060101"`)
}

test "a key that's joined from two old fields is approved, exported and kept" with scenarios {
  with_folder(() => {
    program = open_branches()
    join_key(program)
    press(program, right.repeat(8), `Record 9, joined: "040417"`)
    press(program, right.repeat(6), `Record 15, joined: "070417"`)
    expect counts(program) == "26 records: 19 converted 7 rejected 12 shortened 0 keys collide"
    press(program, "1aSalma\rx", "Exported")
    expect not screen(program).contains("region (key)") and quit(program) == 0

    page = branch_export() else panic("it was exported")
    cells = page.replace("</bdi></td><td><bdi>", "|")
    expect cells.contains("1|REGION|1–2|2 bytes|<")
    expect cells.contains("2|AGENCE|1–4|4 bytes|pad with zeros<")
    expect screen(open("bank")).contains("Approved by Salma")
  })
}

test "a piece follows its old field's name, and outlasts the field" with scenarios {
  with_folder(() => {
    program = open_branches()
    join_key(program)
    press(program, "4" + down + "e{erase}GUICHET\r1", "REGION + GUICHET")
    expect counts(program) == "26 records: 19 converted 7 rejected 12 shortened 0 keys collide"
    press(program, "4d1", "REGION + none")
    press(program, "a", "It can't be approved: a new field has no source.")
    press(program, "u1p", "2. GUICHET (4 bytes) › pad with zeros")
    expect screen(program).contains("Ready to approve")
  })
}

// What the program saved for these branches before a source could have pieces, with fewer spaces.
const approved_before_pieces = `
  {
    "title": "Branches",
    "old_fields": [
      {"name": "REGION", "width": 2, "is_key": true},
      {"name": "AGENCE", "width": 4, "is_key": true},
      {"name": "NOM", "width": 32, "is_key": false},
      {"name": "NOM_AR", "width": 24, "is_key": false},
      {"name": "OUVERTURE", "width": 6, "is_key": false},
      {"name": "ETAT", "width": 1, "is_key": false},
      {"name": "TEL", "width": 10, "is_key": false},
      {"name": "TELEX", "width": 5, "is_key": false}
    ],
    "new_fields": [
      {"name": "branch_id", "room": {"width": 5, "unit": "bytes"}, "role": "key",
       "source": "AGENCE", "chain": ["trim", "pad_zeros"]},
      {"name": "region", "room": {"width": 3, "unit": "bytes"}, "role": "key",
       "source": "REGION", "chain": [{"replace": {"codes": {
         "01": "TTA", "02": "ORI", "03": "FME", "04": "RSK", "05": "BMK",
         "06": "CAS", "07": "MSA", "08": "DTA", "09": "SMA"}}}]},
      {"name": "name", "room": {"width": 24, "unit": "bytes"}, "role": "required",
       "source": "NOM", "chain": ["trim", "shorten"]},
      {"name": "name_ar", "room": {"width": 31, "unit": "bytes"}, "role": "optional",
       "source": "NOM_AR", "chain": ["trim", "shorten"]},
      {"name": "opened_on", "room": {"width": 10, "unit": "bytes"}, "role": "required",
       "source": "OUVERTURE",
       "chain": [{"date": {"from": "DDMMYY", "to": "YYYY-MM-DD", "first_year": 1950}}]},
      {"name": "status", "room": {"width": 6, "unit": "bytes"}, "role": "required",
       "source": "ETAT", "chain": [{"replace": {"codes": {"A": "OPEN", "F": "CLOSED"}}}]},
      {"name": "phone", "room": {"width": 10, "unit": "bytes"}, "role": "optional",
       "source": "TEL", "chain": ["trim"]}
    ],
    "approval": {
      "by": "Salma",
      "at": "2027-01-07T15:06:28.483134Z",
      "fingerprint": "9f0be8a42d8fb973e041f0e18ee51fe818de6ca8825c302ea82d7c5fe91f2b1b"
    }
  }
  `

test "a folder that was approved before there were pieces is still approved" with scenarios {
  with_folder(() => {
    program = open_branches(mapping: approved_before_pieces)
    expect screen(program).contains("Approved by Salma on 2027-01-07")
    expect counts(program) == "26 records: 19 converted 7 rejected 12 shortened 0 keys collide"
    press(program, "x", "Exported agreed-mapping.html, with 10 problems.")
  })
}

// What the program saved for these branches when a fingerprint didn't cover the results.
const earlier_fingerprint = "659aaaa32acfc341ebec32134b53719f7abe733cc51e7e3574e6b6b8a4f52417"

test "an approval that doesn't say which results it was for no longer holds" with scenarios {
  with_folder(() => {
    first = open_branches()
    put_region_in_key(first)
    approve(first)
    expect quit(first) == 0
    saved = branch_mapping()
    fingerprint = copy json.parse(saved).at("approval").at("fingerprint").text()
    write_file(mapping_file, saved.replace(fingerprint, earlier_fingerprint))

    program = open("bank")
    shown = screen(program)
    expect shown.contains("Ready to approve") and shown.contains("region (key)")
    expect shown.contains("An earlier approval no longer holds.")
    press(program, "x", "Only an approved mapping can be exported.")
    expect branch_export() is none
    press(program, "aKarim\rx", "Exported")
    expect branch_export()?.contains("Approved by Karim") == true and quit(program) == 0
    expect screen(open("bank")).contains("Approved by Karim")
  })
}

// Adds a copy of the first record, under another old key.
fn add_branch(key: Str) {
  samples = branch_samples()
  write_file(samples_file, samples + samples.lines()[0].replace("060101", key) + "\n")
}

test "an export finds that the samples have changed, and shows their collision" with scenarios {
  has_exported = each(false, true)
  with_folder(() => {
    program = open_branches()
    put_region_in_key(program)
    approve(program)
    if has_exported { press(program, "x", "Exported") }
    earlier = branch_export()
    add_branch("06 101")
    press(program, "x", "Not exported: the samples have changed. Look again before approving.")
    expect branch_export() == earlier
    expect counts(program) == "27 records: 20 converted 7 rejected 13 shortened 2 keys collide"
    expect screen(program).contains("Blocked: different keys become equal")
    expect quit(program) == 0 and read_file(mapping_file)?.contains("Salma") == false
  })
}

test "samples that change while a name is typed have to be approved again" with scenarios {
  with_folder(() => {
    program = open_branches()
    put_region_in_key(program)
    press(program, "aSalma", "Salma")
    add_branch("060199")
    press(program, "\r", "Not approved: the samples have changed. Look again before approving.")
    expect counts(program) == "27 records: 20 converted 7 rejected 13 shortened 0 keys collide"
    expect screen(program).contains("Ready to approve")
    press(program, "aSalma\rx", "Exported")
    expect branch_export()?.contains("Sample records: 27.") == true
  })
}

test "the same records with other line endings haven't changed" with scenarios {
  with_folder(() => {
    program = open_branches()
    put_region_in_key(program)
    approve(program)
    write_file(samples_file, branch_samples().replace("\n", "\r\n"))
    press(program, "x", "Exported")
    expect branch_export()?.contains("Sample records: 26.") == true
    expect screen(program).contains("Approved by Salma")
  })
}

test "nothing is exported while the samples are missing" with scenarios {
  with_folder(() => {
    program = open_branches()
    put_region_in_key(program)
    approve(program)
    samples = branch_samples()
    remove_file(samples_file)
    press(program, "x", "Not exported: the samples can't be read")
    expect screen(program).contains("no such file") and branch_export() is none
    expect counts(program) == "26 records: 19 converted 7 rejected 12 shortened 0 keys collide"
    write_file(samples_file, samples)
    press(program, "x", "Exported")
  })
}

test "nothing is approved while the samples can't be read" with scenarios {
  with_folder(() => {
    program = open_branches()
    put_region_in_key(program)
    press(program, "aSalma", "Salma")
    write_file(samples_file, [u8(0xff)])
    press(
      program,
      "\r",
      "Not approved: the samples can't be read: line 1 of samples.txt isn't UTF-8",
    )
    expect screen(program).contains("Ready to approve")
    expect counts(program) == "26 records: 19 converted 7 rejected 12 shortened 0 keys collide"
  })
}

table Town | record: Str {
  rabat    | "001Rabat   "
  safi     | "002Safi    "
  taza     | "002Taza    "
  blank    | ""
}

table LineEnd | text: Str {
  unix        | "\n"
  windows     | "\r\n"
}

type FileChange = insert(at: u8, Town) | remove(at: u8) | swap(u8, u8)

const first_towns: List<Town> = [:rabat, :safi, :taza]

fn write_towns(towns: [Town], line_end: LineEnd) {
  write_file("work/samples.txt", towns.map(town => town.record + line_end.text).join(""))
}

test "an approval or an export goes ahead just if the records are the same, in the same order" (
  changes: (FileChange?, FileChange?),
  line_end: LineEnd,
  is_export: Bool,
) with scenarios {
  var towns = copy first_towns
  for change in [changes.0, changes.1] {
    match change {
      some(:insert(at, town)) => towns.insert(at % (towns.size + 1), town)
      some(:remove(at)) => _ = towns.remove(at % towns.size)
      some(:swap(a, b)) => towns.swap(a % towns.size, b % towns.size)
      none => {}
    }
  }

  with_folder(() => {
    write_towns(first_towns, :unix)
    program = open()
    if is_export { approve(program) } else { press(program, "aSalma", "Salma") }

    write_towns(towns, line_end)
    is_same = towns == first_towns
    outcome = if not is_same {
      "have changed"
    } else if is_export {
      "Exported"
    } else {
      "Approved by"
    }

    press(program, if is_export { "x" } else { "\r" }, outcome)
    expect counts(program).starts_with("{towns.size} record") and quit(program) == 0
    expect read_file("work/mapping.json")?.contains("Salma") == is_same
    expect (read_file(exported) is not none) == (is_same and is_export)
  })
}

test "whatever fails, the file is whole, and a clean exit means that the edit is in it"
    with scenarios {
  with_folder(() => {
    program = open()
    simulate(() => {
      program.type_text("d")
      _ = program.wait_for_exit(1s)
    })

    program.type_text("q")
    if program.wait_for_exit(1m) == 0 {
      expect saved_fields() == ["name"]
    } else {
      expect saved_fields() == ["name"] or saved_fields() == ["id", "name"]
    }
  })
}

// The keys that hide this row of the problems page, counting from 0.
fn hide(row: Size) -> Text { to_problem(row) + "h" }

test "what's hidden is saved at once, and is out of sight the next time" with scenarios {
  with_folder(() => {
    first = open_branches()
    press(first, hide(10) + hide(7) + "s", "stop showing")
    first.signal(:kill)

    second = open("bank")
    press(second, "2" + end, "2 hidden")
    shown = screen(second).words().list().join(" ")
    expect shown.contains("name_ar shortened") and not shown.contains("name shortened")
    expect not shown.contains("TELEX")
    expect counts(second) == "26 records: 19 converted 7 rejected 12 shortened 2 keys collide"
  })
}

test "undoing is saved too" with scenarios {
  with_folder(() => {
    first = open()
    press(first, "2h", "1 hidden")
    press(first, "u", "too long")
    first.signal(:kill)
    press(open(), "2", "too long")
  })
}

// Gives the fourth branch another ETAT.
fn set_state(from: Str, to: Str) {
  write_file(samples_file, branch_samples().replace("290288{from}", "290288{to}"))
}

test "a hidden code stays hidden in another record, and another code lists it again"
    with scenarios {
  with_folder(() => {
    program = open_branches()
    press(program, hide(5), "1 hidden")
    set_state("A", "T")
    press(program, "r", "8 rejected")
    expect screen(program).contains("1 hidden") and not screen(program).contains("status")

    set_state("T", "X")
    press(program, "r" + to_problem(5), `#4   "X"`)
    shown = screen(program).words().list().join(" ")
    expect shown.contains("status unknown code rejects the record 3")
    expect shown.contains(`#16 #23 "T"`) and not shown.contains("hidden")
  })
}

test "hiding keeps the approval, and the export has the hidden problem" with scenarios {
  with_folder(() => {
    first = open_branches()
    put_region_in_key(first)
    approve(first)
    press(first, "x", "Exported")
    page = branch_export() else panic("it was exported")
    approval = saved_approval()
    remove_file(export_file)
    press(first, hide(9), "1 hidden")
    expect screen(first).contains("Approved by Salma") and quit(first) == 0

    second = open("bank")
    press(second, "2x", "Exported agreed-mapping.html, with 10 problems.")
    expect screen(second).contains("Approved by Salma") and screen(second).contains("1 hidden")
    expect saved_approval() == approval
    expect branch_export() == page and page.contains("TELEX: not carried over")
  })
}

fn saved_approval() -> Text {
  saved = branch_mapping()
  json.parse(saved).at("approval").json() catch e { panic("{e}") }
}

test "a folder from before there was hiding has nothing hidden, and stays approved" with scenarios {
  with_folder(() => {
    program = open_branches(mapping: approved_before_pieces)
    press(program, "2" + end, "TELEX")
    expect not screen(program).contains("hidden")
    press(program, "h", "1 hidden")
    expect quit(program) == 0 and screen(open("bank")).contains("Approved by Salma on 2027-01-07")
  })
}

test "of one analyst who hides and one who edits at once, neither's work is lost" with scenarios {
  with_folder(() => {
    programs = [open(), open()]
    programs[0].type_text("2h")
    programs[1].type_text("d")
    expect becomes_true(
      5s,
      () => programs.any(program => screen(program).contains("Not saved: someone else")),
    )
    expect programs.map(program => quit(program) else panic("it didn't end")).sorted() == [0, 1]
    kept = ["work/mapping.json", "work/unsaved-1.json"].map(file => {
      (saved_fields(file), read_file(file)?.contains("hidden") == true)
    })

    expect kept.sorted() == [(["id", "name"], true), (["name"], false)]
  })
}

test "lines that have lost the spaces at their ends still collide" with scenarios {
  with_folder(() => {
    program = open_branches(stripped_samples())
    expect counts(program) == "26 records: 5 converted 21 rejected 2 shortened 2 keys collide"
    press(program, "a", "It can't be approved: different keys become equal.")
    expect screen(program).contains(`#9   "04|0417" → "00417"`)
    expect screen(program).contains(`#15  "07| 417" → "00417"`)
    press(program, region_in_key, "Ready to approve")
    expect counts(program) == "26 records: 5 converted 21 rejected 2 shortened 0 keys collide"
  })
}

test "a line that's too long still collides" with scenarios {
  with_folder(() => {
    program = open_branches(samples_with(15, line => line + "x"))
    expect counts(program) == "26 records: 18 converted 8 rejected 12 shortened 2 keys collide"
    expect is_blocked(program)
  })
}

test "a line that doesn't fit is only rejected, if its key is blank or repeated" with scenarios {
  line = each("", "040417")
  with_folder(() => {
    program = open_branches(samples_with(15, _ => line))
    expect counts(program) == "26 records: 18 converted 8 rejected 12 shortened 0 keys collide"
    expect screen(program).contains("Ready to approve")
    press(program, "2" + end, "TELEX")
    expect not screen(program).contains("old key is repeated")
  })
}

// Returns the branches' mapping.json, with an approval that an earlier program gave.
fn approved_earlier(fingerprint: Str, is_region_in_key: Bool) -> Text {
  region = `"width": 3, "unit": "bytes"}, "role": `
  approved_before_pieces
    .replace("9f0be8a42d8fb973e041f0e18ee51fe818de6ca8825c302ea82d7c5fe91f2b1b", fingerprint)
    .replace(region + `"key"`, region + if is_region_in_key { `"key"` } else { `"required"` })
}

// These two were approved by a program that didn't compare the keys of lines that don't fit.
test "an approval no longer holds if lines that don't fit collide" with scenarios {
  fingerprint = "204171d3c4708902f2a609c4059ea7b2f026fd42e983a689453766850435d680"
  with_folder(() => {
    program = open_branches(stripped_samples(), approved_earlier(fingerprint, false))
    expect is_blocked(program) and screen(program).contains("no longer holds")
    press(program, "x", "Only an approved mapping can be exported.")
    expect branch_export() is none
  })
}

test "it still holds if they don't collide" with scenarios {
  fingerprint = "1c940477190217aacc09f8e882618aee126bc7f3c2e4c4882658e61879bf3920"
  with_folder(() => {
    press(open_branches(stripped_samples(), approved_earlier(fingerprint, true)), "x", "Exported")
  })
}

// This was approved by a program that took invisible characters to tell keys apart.
test "an approval still holds if a key has invisible characters, but collides with no other"
    with scenarios {
  fingerprint = "bd47663d7f1ab99f550cfad9d7a3b6438330e815b8b61625902fcf1bf98d8136"
  with_folder(() => {
    samples = starter_samples().replace("07 417", "07\u{200f}41\0")
    press(open_branches(samples, approved_earlier(fingerprint, false)), "x", "Exported")
  })
}

// Puts the mark at the start of NOM_AR, and takes a space off that field's end.
fn with_stray_mark(line: Str, mark: Str) -> Text {
  (start, last) = (line.first_chars(38).size, line.first_chars(61).size)
  "{line[..start]}{mark}{line[start..last]}{line[last + 1..]}"
}

test "a stray mark after a field's padding doesn't reject the line" with scenarios {
  mark = each("\u{650}", "\u{200c}", "\u{200d}")
  with_folder(() => {
    program = open_branches(samples_with(15, line => with_stray_mark(line, mark)))
    shortened = if mark.size == 2 { 12 } else { 13 }  // That name has room for 2 more bytes.
    expect counts(program)
      == "26 records: 19 converted 7 rejected {shortened} shortened 2 keys collide"
  })
}

test "an optional field that has only a stray U+200C comes out empty" with scenarios {
  with_folder(() => {
    program = open_branches(samples_with(18, line => line.replace("تطوان", "\u{200c}    ")))
    expect counts(program) == "26 records: 19 converted 7 rejected 12 shortened 2 keys collide"
    press(program, "3" + down.repeat(17), `"‹U+200C›" → ""`)
  })
}

test "an accent directly after the letter that fills a field still rejects the line"
    with scenarios {
  with_folder(() => {
    program = open_branches(samples_with(3, line => with_stray_mark(line, "\u{301}")))
    expect counts(program) == "26 records: 18 converted 8 rejected 11 shortened 2 keys collide"
  })
}

test "an Esc that arrives together with the next keys still goes back" with scenarios {
  (keys, fields) = each(("e_old\r", "branch_id_old region"), (down + "d", "branch_id name"))

  with_folder(() => {
    program = open_branches()
    press(program, "\rn", "Add a step")
    program.type_text("c" + escape + keys)
    _ = tasks.sleep(1s)
    expect saved_fields(mapping_file).first_items(2).join(" ") == fields
    expect branch_mapping().words().list().join("").contains(`["trim","capitals","pad_zeros"]`)
  })
}

// Esc has several rows, so that it often comes before each of the others.
table Keystroke | text: Str {
  escape        | escape
  escape_too    | escape
  escape_again  | escape
  enter         | "\r"
  tab           | "\t"
  backspace     | "\x7f"
  erase         | erase
  down          | down
  other_down    | "\x1bOB"
  right         | right
  page_down     | "\x1b[6~"
  paste         | "\x1b[200~de\x1b[201~"
  new           | "n"
  change        | "e"
  delete        | "d"
  capitals      | "c"
  pieces        | "p"
  move_down     | "J"
  hide          | "h"
  undo          | "u"
  problems      | "2"
  underscore    | "_"
  arabic        | "س"
}

// Returns the screen and the saved mapping that these bursts of keys lead to.
fn after_typing(folder: Str, bursts: [Text]) -> (Text, Text?) {
  program = open("{folder} --new branches")
  for burst in bursts {
    program.type_text(burst)
    _ = tasks.sleep(2s)
  }

  (screen(program), read_file("{folder}/mapping.json"))
}

test "keys that arrive at once do just what they do one at a time" (keys: [Keystroke; 12])
    with scenarios {
  texts: List<Text> = keys.map(key => key.text)
  with_folder(() => {
    expect after_typing("fast", [texts.join("")]) == after_typing("slow", texts)
  })
}
