// Runs the built program, PROGRAM, on a terminal of its own.
import exec
import tasks
import extra/tui

pub type Keyboard { child: exec.Child, screen: tui.Pane }

// Starts a new mapping of branches in the folder `work`.
pub fn start() -> Keyboard {
  program = Env.get("PROGRAM") else panic("PROGRAM isn't set")
  options = exec.Start {
    input: :terminal,
    output: :terminal,
    rows: 24,
    columns: 80,
    input_permit: exec.any_input(),
  }

  :started(child) =
    exec.start("{program} work --new branches", options) else panic("it didn't start")
  Keyboard { child, screen: tui.Pane.new(80, 24, 0) }
}

// Types the keys, and waits until the screen shows the text.
pub fn Keyboard.press(edit self, keys: Str, expected: Str) {
  terminal = Exec.stream(@child, :input) else panic("it has no terminal")
  terminal.add(keys.bytes)
  while not @screen.frame(0).text().contains(expected) {
    output = tasks.limit_waits(60s, () => terminal.next()) catch _ { none }
    _ = @screen.push(output else panic("it didn't show {expected}, but {@screen.frame(0).text()}"))
  }
}

pub fn Keyboard.quit(edit self) {
  terminal = Exec.stream(@child, :input) else panic("it has no terminal")
  terminal.add("q".bytes)

  // Read to the end, since it can't end while the terminal's buffer is full.
  while tasks.limit_waits(60s, () => terminal.next()) is not none {}
  if not exec.wait_for_end(@child) is :exited(0) { panic("it didn't end cleanly") }
}
