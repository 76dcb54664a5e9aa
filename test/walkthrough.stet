// Follows the example of the branches in README.md.
import io
import ./keyboard
import ./keystrokes { down, region_in_key }

fn main() {
  var user = keyboard.start()
  user.press("", "2 keys collide")
  user.press("a", "It can't be approved")
  user.press(region_in_key, "0 keys collide")
  user.press(down.repeat(4) + "\r\r" + down + down + "\rPAUSED\r", "5 rejected")
  user.press("aSalma\r", "Approved by Salma")
  user.press("x", "Exported")
  user.quit()

  if not io.read_text("work/mapping.json").contains(`"T": "PAUSED"`) {
    panic("the code wasn't saved")
  }

  if not io.read_text("work/agreed-mapping.html").contains("Casablanca Boulevard Mohammed VI") {
    panic("the export has no example of a shortened name")
  }
}
