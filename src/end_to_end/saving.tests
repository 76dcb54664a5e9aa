// Edits are saved at once, and are never lost in silence.
import tasks
import server/scenarios { becomes_true, main_host, read_file }
import ./program { open, press, quit, saved_fields, screen, small_mapping, with_folder }
import /test/keystrokes { down, interrupt }

test "looking doesn't change the file" with scenarios {
  with_folder(() => {
    program = open()
    press(program, "3", "Old record")
    expect quit(program) == 0 and read_file("work/mapping.json") == small_mapping
  })
}

test "an edit is saved without being asked, and is there the next time" with scenarios {
  with_folder(() => {
    program = open()
    press(program, down + "d", "3 converted")
    expect becomes_true(1s, () => saved_fields() == ["id"])
    program.signal(:kill)
    expect screen(open()).contains("3 converted")
  })
}

test "an edit is in the file by the time that the screen shows it" with scenarios {
  with_folder(() => {
    program = open()
    program.type_text(down + "d")

    // `press` looks only every 0.4 s, in which a late save could catch up.
    while not screen(program).contains("3 converted") { _ = tasks.sleep(1ms) }
    program.signal(:kill)
    expect saved_fields() == ["id"]
  })
}

test "an edit just before the end is saved, however it ends" with scenarios {
  ending = each("q", interrupt, "signal")
  with_folder(() => {
    program = open()
    press(program, down + "d", "3 converted")
    if ending == "signal" { program.signal(:term) } else { program.type_text(ending) }
    expect program.wait_for_exit(10s) is not none
    expect saved_fields() == ["id"]
  })
}

test "of two analysts who edit at once, one is told, and neither's work is lost" with scenarios {
  with_folder(() => {
    programs = [open(), open()]
    programs[0].type_text("d")
    programs[1].type_text(down + "d")
    expect becomes_true(
      5s,
      () => programs.any(program => screen(program).contains("Not saved: someone else")),
    )
    expect programs.map(program => quit(program) else panic("it didn't end")).sorted() == [0, 1]
    expect [saved_fields(), saved_fields("work/unsaved-1.json")].sorted() == [["id"], ["name"]]
  })
}

test "a full disk is shown, and the save is made once there's room" with scenarios {
  with_folder(() => {
    program = open()
    main_host().edit_disk(disk => disk.free_bytes = 0)
    press(program, "d", "Not saved")
    expect read_file("work/mapping.json") == small_mapping
    main_host().edit_disk(disk => disk.free_bytes = 1 << 30)
    expect becomes_true(5s, () => not screen(program).contains("Not saved"))
    expect saved_fields() == ["name"]
  })
}

test "a mapping that can't be saved anywhere is printed at the end" with scenarios {
  with_folder(() => {
    program = open()
    main_host().edit_disk(disk => disk.free_bytes = 0)
    press(program, "d", "Not saved")
    expect quit(program) == 1 and program.terminal_output().contains(`"new_fields"`)
  })
}

test "whatever fails, the file is whole, and a clean exit means that the edit is in it"
    with scenarios {
  with_folder(() => {
    program = open()
    simulate(() => {
      program.type_text("d")
      _ = program.wait_for_exit(1s)
    })

    program.type_text("q")
    if program.wait_for_exit(1m) == 0 {
      expect saved_fields() == ["name"]
    } else {
      expect saved_fields() == ["name"] or saved_fields() == ["id", "name"]
    }
  })
}
