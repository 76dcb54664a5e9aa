// Edits, approves and exports a mapping over 100,000 records, in which every name is shortened. It
// hides every problem too.
import io
import ./keyboard
import ./keystrokes { down, end, erase, region_in_key }

fn record(region: Int, branch: Int) -> Text {
  name = "Agence n° {region}-{branch} du Boulevard".pad_end(32)
  arabic_name = "وكالة شارع الحسن {branch}".pad_end(24)
  "{region.zero_pad(2)}{branch.zero_pad(4)}{name}{arabic_name}150362A050000{branch.zero_pad(4)}21001\n"
}

fn main() {
  // The starter has no code for the tenth region.
  var samples = ""
  for region in 1..=10 {
    for branch in 0..10_000 { samples.add(record(region, branch)) }
  }

  io.make_folders("work")
  io.save("work/samples.txt", samples)

  var user = keyboard.start()
  user.press("", "90,000 converted  10,000 rejected  200,000 shortened  100,000")
  user.press(region_in_key, "Ready to approve")
  user.press("\r\r" + down.repeat(9) + "\rGON\r", "100,000 converted")

  // The phone becomes "+212" and TEL 2–10, which is padded as a piece.
  user.press("1{end}e\t\t{erase}13\rpe\t2\t10\r\rnp1pt+212\rK", `joined: "+212500000000"`)
  user.press("2" + down, "Examples")
  user.press("h".repeat(9), "Every problem is hidden.")
  user.press("3" + end, "Record 100000")
  user.press("aSalma\rx", "Exported")
  io.save("work/samples.txt", samples + record(11, 0))
  user.press("x", "the samples have changed")
  user.press("", "100,001 records")
  user.press("2", "unknown code")

  // No line fits any more, and the last has the first one's key in another spelling.
  io.save("work/samples.txt", samples.replace("\n", "x\n") + "01   0")
  user.press("r", "Blocked: different keys become equal")
  user.press("", "100,001 rejected")
  user.quit()

  page = io.read_text("work/agreed-mapping.html")
  if not page.contains("Agence n° 10-9999 du Boulevard") {
    panic("the export leaves out the last record's name")
  }

  if not page.contains("TEL 1–1: not carried over</h3>\n<p>In 100,000 records") {
    panic("the export leaves out the digit that no piece reads")
  }
}
