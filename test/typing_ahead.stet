// Types on while an edit of 99,996 records is running, so that Esc and the next keys wait together.
import io
import tasks
import ./keyboard
import ./keystrokes { escape }

const branches: [u8] = embed "../starters/branches.txt"

fn main() {
  io.make_folders("work")
  io.save("work/samples.txt", branches.utf8_lossy().repeat(3846))

  var user = keyboard.start()
  user.press("", "99,996 records")
  user.press("\rn", "Add a step")
  for key in "c{escape}e_old\r".chars {
    user.press("{key}", "")
    _ = tasks.sleep(150ms)
  }

  user.quit()
  saved = io.read_text("work/mapping.json").words().list().join("")
  if not saved.contains(`"branch_id_old"`) { panic("the key wasn't renamed") }
  if not saved.contains(`["trim","capitals","pad_zeros"]`) { panic("the key's steps are wrong") }
}
