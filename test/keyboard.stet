// Runs the built program, PROGRAM, on a terminal of its own.
import exec
import tasks
import extra/tui

pub type Keyboard { child: exec.Child, screen: tui.Pane }

pub type Starter = branches | blank

// Starts a new mapping in the folder `work`.
pub fn start(starter: Starter = :branches) -> Keyboard {
  program = Env.get("PROGRAM") else panic("PROGRAM isn't set")
  options = exec.Start {
    input: :terminal,
    output: :terminal,
    rows: 24,
    columns: 80,
    input_permit: exec.any_input(),
  }

  started = match starter {
    :branches => exec.start("{program} work --new branches", options)
    :blank => exec.start("{program} work --new blank", options)
  }

  :started(child) = take started else panic("it didn't start")
  Keyboard { child, screen: tui.Pane.new(80, 24, 0) }
}

// Types the keys, and waits until the screen shows the text.
pub fn Keyboard.press(edit self, keys: Str, expected: Str) {
  terminal = Exec.stream(@child, :input) else panic("it has no terminal")
  terminal.add(keys.bytes)
  while not @screen.frame(0).text().contains(expected) {
    output = tasks.limit_waits(60s, () => terminal.next()) catch _ { none }
    _ = @screen.push(output else panic("it didn't show {expected}, but {@screen.frame(0).text()}"))
  }
}

pub fn Keyboard.quit(edit self) {
  @press("q", "")
  if not @wait_for_end() is :exited(0) { panic("it didn't end cleanly") }
}

// Types the keys, and sends SIGTERM once the program has had time to begin on them.
pub fn Keyboard.stop_during(edit self, keys: Str) {
  @press(keys, "")
  _ = tasks.sleep(1s)
  if Exec.signal(@child, :term, false) is not :done { panic("it couldn't be signaled") }
  if @wait_for_end() is not :killed(_) { panic("it didn't end by the signal") }
}

fn Keyboard.wait_for_end(self) -> exec.StopResult {
  terminal = Exec.stream(@child, :input) else panic("it has no terminal")

  // Read to the end, since it can't end while the terminal's buffer is full.
  while tasks.limit_waits(60s, () => terminal.next()) is not none {}
  exec.wait_for_end(@child)
}
