// These tests run the real main on a simulated machine.
import extra/tui
import server/scenarios {
  HostProcess, becomes_true, read_file, run_command, start_command, write_file,
}

const small_mapping = `
  {
    "title": "Towns",
    "old_fields": [{"name": "CODE", "width": 3, "is_key": true}, {"name": "NAME", "width": 8}],
    "new_fields": [
      {"name": "id", "room": {"width": 3}, "role": "key", "source": "CODE"},
      {"name": "name", "room": {"width": 5}, "source": "NAME"}
    ]
  }
  `

const small_samples = "001Rabat   \r\n002Tanger  \r\n003Safi    \r\n"

fn with_folder(scene: fn()) {
  scenarios.run(
    main,
    autostart: false,
    files: [("work/mapping.json", small_mapping), ("work/samples.txt", small_samples)],
    scene,
  )
}

fn screen(program: HostProcess) -> Text {
  var pane = tui.Pane.new(80, 24, 0)
  _ = pane.push(program.terminal_output().bytes)
  pane.frame(0).text()
}

// Types the keys, and waits for the screen to show the text.
fn press(program: HostProcess, keys: Str, expected: Str) {
  program.type_text(keys)
  expect becomes_true(5s, () => screen(program).contains(expected))
}

fn open(arguments: Str = "work") -> HostProcess {
  program = start_command(arguments, has_terminal: true)
  press(program, "", "New field")
  program
}

test "the mapping is shown, and q quits" with scenarios {
  with_folder(() => {
    program = open()
    expect screen(program).contains("Towns") and screen(program).contains("5 bytes")
    expect screen(program).contains("2 converted") and screen(program).contains("1 rejected")
    program.type_text("q")
    expect program.wait_for_exit(5s) == 0
  })
}

test "Ctrl-C isn't a success" with scenarios {
  with_folder(() => {
    program = open()
    program.type_text("\x03")
    expect program.wait_for_exit(5s) == 130
  })
}

test "it says so if there's no terminal" with scenarios {
  with_folder(() => {
    ended = run_command("work")
    expect ended.exit_code == 1 and ended.stderr.contains("can't use the terminal")
  })
}

test "a file that isn't a mapping is left alone" with scenarios {
  with_folder(() => {
    write_file("work/mapping.json", "shopping list")
    ended = run_command("work")
    expect ended.exit_code == 1 and ended.stderr.contains("isn't a valid mapping")
    expect read_file("work/mapping.json") == "shopping list"
  })
}

test "samples that aren't UTF-8 are refused, not guessed at" with scenarios {
  with_folder(() => {
    write_file("work/samples.txt", concat(["001Rabat   \n002F", [u8(0xe8)], "s     \n"]))
    ended = run_command("work")
    expect ended.exit_code == 1 and ended.stderr.contains("line 2 of samples.txt isn't UTF-8")
  })
}

table Expected | starter: Starter | converted: Int | rejected: Int {
  branches     | :branches        | 19             | 7
  products     | :products        | 13             | 5
  blank        | :blank           | 0              | 0
}

test "each starter opens" with scenarios {
  expected = each(Expected.all)
  with_folder(() => {
    shown = screen(open("fresh --new {expected.starter.name}"))
    expect shown.contains("{expected.converted} converted")
    expect shown.contains("{expected.rejected} rejected")
  })
}

test "starting anew never replaces a mapping or its samples" with scenarios {
  with_folder(() => {
    ended = run_command("work --new branches")
    expect ended.exit_code == 1 and ended.stderr.contains("can't start a new mapping")
    expect read_file("work/mapping.json") == small_mapping
    expect read_file("work/samples.txt") == small_samples
  })
}

test "it says how to start if there's no mapping" with scenarios {
  with_folder(() => {
    ended = run_command("elsewhere")
    expect ended.exit_code == 1 and ended.stderr.contains("--new branches")
  })
}
