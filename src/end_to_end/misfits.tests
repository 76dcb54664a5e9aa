// Which lines don't fit the old layout, and how their keys still collide.
import server/scenarios
import ./branches { open_branches, samples_with, stripped_samples }
import ./program { counts, is_blocked, press, screen, with_folder }
import /test/keystrokes { down, end, region_in_key }

// Puts the mark at the start of NOM_AR, and takes a space off that field's end.
fn with_stray_mark(line: Str, mark: Str) -> Text {
  (start, last) = (line.first_chars(38).size, line.first_chars(61).size)
  "{line[..start]}{mark}{line[start..last]}{line[last + 1..]}"
}

test "lines that have lost the spaces at their ends still collide" with scenarios {
  with_folder(() => {
    program = open_branches(stripped_samples())
    expect counts(program) == "26 records: 5 converted 21 rejected 2 shortened 2 keys collide"
    press(program, "a", "It can't be approved: different keys become equal.")
    expect screen(program).contains(`#9   "04|0417" → "00417"`)
    expect screen(program).contains(`#15  "07| 417" → "00417"`)
    press(program, region_in_key, "Ready to approve")
    expect counts(program) == "26 records: 5 converted 21 rejected 2 shortened 0 keys collide"
  })
}

test "a line that's too long still collides" with scenarios {
  with_folder(() => {
    program = open_branches(samples_with(15, line => line + "x"))
    expect counts(program) == "26 records: 18 converted 8 rejected 12 shortened 2 keys collide"
    expect is_blocked(program)
  })
}

test "a line that doesn't fit is only rejected, if its key is blank or repeated" with scenarios {
  line = each("", "040417")
  with_folder(() => {
    program = open_branches(samples_with(15, _ => line))
    expect counts(program) == "26 records: 18 converted 8 rejected 12 shortened 0 keys collide"
    expect screen(program).contains("Ready to approve")
    press(program, "2" + end, "TELEX")
    expect not screen(program).contains("old key is repeated")
  })
}

test "a stray mark after a field's padding doesn't reject the line" with scenarios {
  mark = each("\u{650}", "\u{200c}", "\u{200d}")
  with_folder(() => {
    program = open_branches(samples_with(15, line => with_stray_mark(line, mark)))
    shortened = if mark.size == 2 { 12 } else { 13 }  // That name has room for 2 more bytes.
    expect counts(program)
      == "26 records: 19 converted 7 rejected {shortened} shortened 2 keys collide"
  })
}

test "an optional field that has only a stray U+200C comes out empty" with scenarios {
  with_folder(() => {
    program = open_branches(samples_with(18, line => line.replace("تطوان", "\u{200c}    ")))
    expect counts(program) == "26 records: 19 converted 7 rejected 12 shortened 2 keys collide"
    press(program, "3" + down.repeat(17), `"‹U+200C›" → ""`)
  })
}

test "an accent directly after the letter that fills a field still rejects the line"
    with scenarios {
  with_folder(() => {
    program = open_branches(samples_with(3, line => with_stray_mark(line, "\u{301}")))
    expect counts(program) == "26 records: 18 converted 8 rejected 11 shortened 2 keys collide"
  })
}
