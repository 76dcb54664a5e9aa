// Runs the real main on a simulated machine, for the other tests in this folder.
import json
import extra/tui
import server/scenarios { HostProcess, becomes_true, read_file, start_command }
import ../main

pub const small_mapping = `
  {
    "title": "Towns",
    "old_fields": [{"name": "CODE", "width": 3, "is_key": true}, {"name": "NAME", "width": 8}],
    "new_fields": [
      {"name": "id", "room": {"width": 3}, "role": "key", "source": "CODE"},
      {"name": "name", "room": {"width": 5}, "source": "NAME"}
    ]
  }
  `

pub const small_samples = "001Rabat   \r\n002Tanger  \r\n003Safi    \r\n"

pub const exported = "work/agreed-mapping.html"

// The machine starts with the small mapping and its samples in the folder `work`.
pub fn with_folder(scene: fn()) {
  scenarios.run(
    main.main,
    autostart: false,
    files: [("work/mapping.json", small_mapping), ("work/samples.txt", small_samples)],
    scene,
  )
}

pub fn screen(program: HostProcess) -> Text {
  var pane = tui.Pane.new(80, 24, 0)
  _ = pane.push(program.terminal_output().bytes)
  pane.frame(0).text()
}

// Types the keys, and waits for the screen to show the text.
pub fn press(program: HostProcess, keys: Str, expected: Str) {
  program.type_text(keys)
  expect becomes_true(5s, () => screen(program).contains(expected))
}

pub fn open(arguments: Str = "work") -> HostProcess {
  program = start_command(arguments, has_terminal: true)
  press(program, "", "New field")
  program
}

pub fn approve(program: HostProcess) { press(program, "aSalma\r", "Approved by Salma") }

pub fn quit(program: HostProcess) -> Int? {
  program.type_text("q")
  program.wait_for_exit(10s)
}

// The line of counts, without how much each has changed.
pub fn counts(program: HostProcess) -> Text {
  screen(program).lines()[1].words().filter(word => not word.starts_with("(")).join(" ")
}

pub fn is_blocked(program: HostProcess) -> Bool {
  screen(program).contains("Blocked: different keys become equal")
}

// Returns the names of the new fields in a saved mapping, in order.
pub fn saved_fields(file: Str = "work/mapping.json") -> List<Text> {
  saved = json.parse(read_file(file) else panic("{file} is missing")) catch e { panic("{e}") }

  saved.at("new_fields").items().map(field => copy field.at("name").text()) catch e { panic("{e}") }
}
