// Opening a folder, starting a new one, and quitting.
import server/scenarios { read_file, run_command, write_file }
import ../starters { Starter }
import ./program { open, screen, small_mapping, small_samples, with_folder }
import /test/keystrokes { interrupt }

table Expected | starter: Starter | converted: Int | rejected: Int {
  branches     | :branches        | 19             | 7
  products     | :products        | 13             | 5
  blank        | :blank           | 0              | 0
}

test "the mapping is shown, and q quits" with scenarios {
  with_folder(() => {
    program = open()
    expect screen(program).contains("Towns") and screen(program).contains("5 bytes")
    expect screen(program).contains("2 converted") and screen(program).contains("1 rejected")
    program.type_text("q")
    expect program.wait_for_exit(5s) == 0
  })
}

test "Ctrl-C isn't a success" with scenarios {
  with_folder(() => {
    program = open()
    program.type_text(interrupt)
    expect program.wait_for_exit(5s) == 130
  })
}

test "the program says so if there's no terminal" with scenarios {
  with_folder(() => {
    ended = run_command("work")
    expect ended.exit_code == 1 and ended.stderr.contains("can't use the terminal")
  })
}

test "a file that isn't a mapping is left alone" with scenarios {
  with_folder(() => {
    write_file("work/mapping.json", "shopping list")
    ended = run_command("work")
    expect ended.exit_code == 1 and ended.stderr.contains("isn't a valid mapping")
    expect read_file("work/mapping.json") == "shopping list"
  })
}

test "a file can't list a code with its padding, which no record would match" with scenarios {
  chain = `"chain": [{"replace": {"codes": {"Safi    ": "SAF"}, "default": "OTHER"}}]`
  with_folder(() => {
    write_file("work/mapping.json", small_mapping.replace(`"NAME"}`, "\"NAME\", {chain}}"))
    ended = run_command("work")
    expect ended.exit_code == 1 and ended.stderr.contains("can't end with a space")
  })
}

test "a file can't list a code with its padding in a piece's table" with scenarios {
  chain = `"chain": [{"replace": {"codes": {"Safi ": "SAF"}}}]`
  pieces = `"pieces": [{"reads": {"old_field": "NAME", ` + chain + "}}]"
  with_folder(() => {
    write_file("work/mapping.json", small_mapping.replace(`"source": "NAME"`, pieces))
    ended = run_command("work")
    expect ended.exit_code == 1 and ended.stderr.contains(`name lists "Safi "`)
  })
}

test "a file with a part outside its old field isn't opened" with scenarios {
  pieces = `"pieces": [{"reads": {"old_field": "NAME", "part": {"first": 8, "last": 9}}}]`
  with_folder(() => {
    write_file("work/mapping.json", small_mapping.replace(`"source": "NAME"`, pieces))
    ended = run_command("work")
    expect ended.exit_code == 1
    expect ended.stderr.contains("name reads NAME 8–9, which doesn't fit in a width of 8")
  })
}

test "a file with a part that no old field could have is refused by its new field's name"
    with scenarios {
  ends = each(`"first": 0, "last": 2`, `"first": 3, "last": 2`, `"first": 1, "last": 10000`)
  pieces = `"pieces": [{"reads": {"old_field": "NAME", "part": {` + ends + "}}}]"
  with_folder(() => {
    write_file("work/mapping.json", small_mapping.replace(`"source": "NAME"`, pieces))
    ended = run_command("work")
    expect ended.exit_code == 1 and ended.stderr.contains("in a part that name reads")
  })
}

test "samples that aren't UTF-8 are refused, not guessed at" with scenarios {
  with_folder(() => {
    write_file("work/samples.txt", concat(["001Rabat   \n002F", [u8(0xe8)], "s     \n"]))
    ended = run_command("work")
    expect ended.exit_code == 1 and ended.stderr.contains("line 2 of samples.txt isn't UTF-8")
  })
}

test "each starter opens" with scenarios {
  expected = each(Expected.all)
  with_folder(() => {
    shown = screen(open("fresh --new {expected.starter.name}"))
    expect shown.contains("{expected.converted} converted")
    expect shown.contains("{expected.rejected} rejected")
  })
}

test "starting anew never replaces a mapping or its samples" with scenarios {
  with_folder(() => {
    ended = run_command("work --new branches")
    expect ended.exit_code == 1 and ended.stderr.contains("can't start a new mapping")
    expect read_file("work/mapping.json") == small_mapping
    expect read_file("work/samples.txt") == small_samples
  })
}

test "starting anew doesn't put the starter's samples beside another mapping" with scenarios {
  with_folder(() => {
    write_file("work/other/mapping.json", small_mapping)
    expect run_command("work/other --new branches").exit_code == 1
    expect read_file("work/other/samples.txt") is none
  })
}

test "the program says how to start if there's no mapping" with scenarios {
  with_folder(() => {
    ended = run_command("elsewhere")
    expect ended.exit_code == 1 and ended.stderr.contains("--new branches")
  })
}
