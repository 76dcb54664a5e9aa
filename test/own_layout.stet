// Follows the example in README.md that starts from one's own layout and samples.
import io
import ./keyboard
import ./keystrokes { escape, left, right }

fn main() {
  io.make_folders("work")
  io.save("work/samples.txt", "001Rabat   \n002Tanger  \n")

  var user = keyboard.start(:blank)
  user.press("", "2 records")
  user.press("4nCODE\t3\t{right}\rnNAME\t8\r", "The layout has 11 characters")
  user.press("1nid\t{right}\t3\t\t{left}\r", "id (key)")
  user.press("nname\t{right}{right}\t5\r", "1    ·     ·")
  user.press("\rns" + escape, "·    1     ·")
  user.press("", "2 converted")
  user.press("aSalma\rx", "Exported")
  user.quit()

  if not io.read_text("work/agreed-mapping.html").contains("name: shortened") {
    panic("the export doesn't list the shortened name")
  }
}
