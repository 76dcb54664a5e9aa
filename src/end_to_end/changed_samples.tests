// What happens when samples.txt changes while the program is open.
import server/scenarios { read_file, remove_file, write_file }
import ./branches {
  branch_export, branch_samples, mapping_file, open_branches, put_region_in_key, samples_file,
}
import ./program { approve, counts, exported, open, press, quit, screen, with_folder }

// Adds a copy of the first record, under another old key.
fn add_branch(key: Str) {
  samples = branch_samples()
  write_file(samples_file, samples + samples.lines()[0].replace("060101", key) + "\n")
}

table Town | record: Str {
  rabat    | "001Rabat   "
  safi     | "002Safi    "
  taza     | "002Taza    "
  blank    | ""
}

table LineEnd | text: Str {
  unix        | "\n"
  windows     | "\r\n"
}

type FileChange = insert(at: u8, Town) | remove(at: u8) | swap(u8, u8)

const first_towns: List<Town> = [:rabat, :safi, :taza]

fn write_towns(towns: [Town], line_end: LineEnd) {
  write_file("work/samples.txt", towns.map(town => town.record + line_end.text).join(""))
}

test "new samples are rerun, and a collision among them takes the approval away" with scenarios {
  with_folder(() => {
    program = open()
    press(program, "\rnt1aSalma\rr", "Read 3 records.")
    expect screen(program).contains("Approved by Salma")

    write_file("work/samples.txt", [u8(0xff)])
    press(program, "r", "weren't reloaded")
    expect screen(program).contains("2 converted")

    write_file("work/samples.txt", " 1 Rabat   \n1  Safi    \n")
    press(program, "r", "Blocked: different keys become equal")
    press(program, "x", "Only an approved mapping can be exported.")
  })
}

test "an export finds that the samples have changed, and shows their collision" with scenarios {
  has_exported = each(false, true)
  with_folder(() => {
    program = open_branches()
    put_region_in_key(program)
    approve(program)
    if has_exported { press(program, "x", "Exported") }
    earlier = branch_export()
    add_branch("06 101")
    press(program, "x", "Not exported: the samples have changed. Look again before approving.")
    expect branch_export() == earlier
    expect counts(program) == "27 records: 20 converted 7 rejected 13 shortened 2 keys collide"
    expect screen(program).contains("Blocked: different keys become equal")
    expect quit(program) == 0 and read_file(mapping_file)?.contains("Salma") == false
  })
}

test "samples that change while a name is typed have to be approved again" with scenarios {
  with_folder(() => {
    program = open_branches()
    put_region_in_key(program)
    press(program, "aSalma", "Salma")
    add_branch("060199")
    press(program, "\r", "Not approved: the samples have changed. Look again before approving.")
    expect counts(program) == "27 records: 20 converted 7 rejected 13 shortened 0 keys collide"
    expect screen(program).contains("Ready to approve")
    press(program, "aSalma\rx", "Exported")
    expect branch_export()?.contains("Sample records: 27.") == true
  })
}

test "the same records with other line endings haven't changed" with scenarios {
  with_folder(() => {
    program = open_branches()
    put_region_in_key(program)
    approve(program)
    write_file(samples_file, branch_samples().replace("\n", "\r\n"))
    press(program, "x", "Exported")
    expect branch_export()?.contains("Sample records: 26.") == true
    expect screen(program).contains("Approved by Salma")
  })
}

test "a byte order mark and no last line end change nothing, and an export outlasts its approval"
    with scenarios {
  with_folder(() => {
    program = open_branches()
    put_region_in_key(program)
    approve(program)
    write_file(samples_file, "\u{feff}" + branch_samples().trim_suffix("\n"))
    press(program, "x", "Exported")
    expect counts(program) == "26 records: 19 converted 7 rejected 12 shortened 0 keys collide"

    page = branch_export() else panic("it was exported")
    press(program, "J", "That change withdrew the approval.")
    expect quit(program) == 0 and branch_export() == page
  })
}

test "a blank mapping asks for records, and r reads them" with scenarios {
  with_folder(() => {
    program = open("fresh --new blank")
    press(program, "3", "There are no records. Put some in samples.txt, and press r.")
    write_file("fresh/samples.txt", "abc\n")
    press(program, "r", "Read 1 record.")
    expect counts(program) == "1 record: 0 converted 1 rejected 0 shortened 0 keys collide"
    expect screen(program).contains("It doesn't fit the old layout: has 3 characters, not 0.")
  })
}

test "nothing is exported while the samples are missing" with scenarios {
  with_folder(() => {
    program = open_branches()
    put_region_in_key(program)
    approve(program)
    samples = branch_samples()
    remove_file(samples_file)
    press(program, "x", "Not exported: the samples can't be read")
    expect screen(program).contains("no such file") and branch_export() is none
    expect counts(program) == "26 records: 19 converted 7 rejected 12 shortened 0 keys collide"
    write_file(samples_file, samples)
    press(program, "x", "Exported")
  })
}

test "nothing is approved while the samples can't be read" with scenarios {
  with_folder(() => {
    program = open_branches()
    put_region_in_key(program)
    press(program, "aSalma", "Salma")
    write_file(samples_file, [u8(0xff)])
    press(
      program,
      "\r",
      "Not approved: the samples can't be read: line 1 of samples.txt isn't UTF-8",
    )
    expect screen(program).contains("Ready to approve")
    expect counts(program) == "26 records: 19 converted 7 rejected 12 shortened 0 keys collide"
  })
}

test "an approval or an export goes ahead just if the records are the same, in the same order" (
  changes: (FileChange?, FileChange?),
  line_end: LineEnd,
  is_export: Bool,
) with scenarios {
  var towns = copy first_towns
  for change in [changes.0, changes.1] {
    match change {
      some(:insert(at, town)) => towns.insert(at % (towns.size + 1), town)
      some(:remove(at)) => _ = towns.remove(at % towns.size)
      some(:swap(a, b)) => towns.swap(a % towns.size, b % towns.size)
      none => {}
    }
  }

  with_folder(() => {
    write_towns(first_towns, :unix)
    program = open()
    if is_export { approve(program) } else { press(program, "aSalma", "Salma") }

    write_towns(towns, line_end)
    is_same = towns == first_towns
    outcome = if not is_same {
      "have changed"
    } else if is_export {
      "Exported"
    } else {
      "Approved by"
    }

    press(program, if is_export { "x" } else { "\r" }, outcome)
    expect counts(program).starts_with("{towns.size} record") and quit(program) == 0
    expect read_file("work/mapping.json")?.contains("Salma") == is_same
    expect (read_file(exported) is not none) == (is_same and is_export)
  })
}
