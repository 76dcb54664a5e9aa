// Approving a mapping and exporting it.
import server/scenarios { becomes_true, read_file, write_file }
import ./branches { open_branches, put_region_in_key }
import ./program {
  approve, exported, open, press, quit, saved_fields, screen, small_mapping, with_folder,
}

test "an approval holds the next time, and its mapping is exported" with scenarios {
  with_folder(() => {
    first = open_branches()
    put_region_in_key(first)
    approve(first)
    expect quit(first) == 0
    program = open("bank")
    expect screen(program).contains("Approved by Salma")
    expect not screen(program).contains("no longer holds")
    press(program, "x", "Exported")
  })
}

test "an approval is kept, until either file is changed by hand" with scenarios {
  (file, from, to) =
    each(("mapping.json", `"width": 5`, `"width": 6`), ("samples.txt", "Safi", "Taza"))
  with_folder(() => {
    first = open()
    approve(first)
    expect quit(first) == 0
    second = open()
    expect screen(second).contains("Approved by Salma") and quit(second) == 0

    write_file("work/{file}", (read_file("work/{file}") else "").replace(from, to))
    shown = screen(open())
    expect shown.contains("changed since Salma approved") and shown.contains("Ready to approve")
  })
}

test "only an approved mapping is exported" with scenarios {
  with_folder(() => {
    program = open()
    press(program, "x", "Only an approved mapping can be exported.")
    press(program, "aSalma\rJx", "Only an approved mapping can be exported.")
    expect read_file(exported) is none
    press(program, "ux", "Exported agreed-mapping.html, with 1 problem.")
    expect (read_file(exported) else "").contains("Tanger")
  })
}

test "an export that can't be written says so" with scenarios {
  with_folder(() => {
    program = open()
    approve(program)
    write_file("{exported}/in the way", "")
    press(program, "x", "Not exported")
    expect screen(program).contains("agreed-mapping.html") and quit(program) == 0
  })
}

test "a mapping that a colleague has since changed isn't exported" with scenarios {
  with_folder(() => {
    first = open()
    approve(first)
    expect becomes_true(1s, () => (read_file("work/mapping.json") else "").contains("Salma"))
    second = open()
    press(second, "J", "withdrew the approval")
    expect quit(second) == 0
    press(first, "x", "Not exported: someone else has changed mapping.json")
    expect read_file(exported) is none and saved_fields() == ["name", "id"]
  })
}

test "an example names two of its records on the screen, and ten in the export" with scenarios {
  shortening = `{"width": 2}, "chain": ["shorten"]`
  with_folder(() => {
    write_file("work/mapping.json", small_mapping.replace(`{"width": 5}`, shortening))
    write_file("work/samples.txt", List.filled_by(12, at => "{at.zero_pad(3)}abc     \n").join(""))
    program = open()
    press(program, "2", `  #1 #2 +10 "abc" → "ab"`)
    press(program, "aSalma\rx", "Exported")
    expect read_file(exported)?.contains(">#1 #2 #3 #4 #5 #6 #7 #8 #9 #10 +2<") == true
  })
}
