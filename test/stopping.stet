// Stops the program with an edit that it couldn't save, and far more keys to go than it has time
// for.
import io
import ./keyboard

fn main() {
  io.make_folders("work")
  io.save("work/samples.txt", "{"060101Rabat".pad_end(84)}\n".repeat(100_000))

  var user = keyboard.start()
  user.press("", "100,000 records")
  io.save("work/mapping.json", "a colleague's")
  user.press("\rnc", "Not saved")
  user.stop_during("JK".repeat(200))

  if not io.read_text("work/unsaved-1.json").contains("capitals") { panic("the edit wasn't kept") }
}
