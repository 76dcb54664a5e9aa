// What keys do never depends on how fast they are typed.
import tasks
import server/scenarios { read_file }
import ./branches { branch_mapping, mapping_file, open_branches }
import ./program { open, press, saved_fields, screen, with_folder }
import /test/keystrokes { down, erase, escape, right }

// Esc has several rows, so that it often comes before each of the others.
table Keystroke | text: Str {
  escape        | escape
  escape_too    | escape
  escape_again  | escape
  enter         | "\r"
  tab           | "\t"
  backspace     | "\x7f"
  erase         | erase
  down          | down
  other_down    | "\x1bOB"
  right         | right
  page_down     | "\x1b[6~"
  paste         | "\x1b[200~de\x1b[201~"
  new           | "n"
  change        | "e"
  delete        | "d"
  capitals      | "c"
  pieces        | "p"
  move_down     | "J"
  hide          | "h"
  undo          | "u"
  problems      | "2"
  underscore    | "_"
  arabic        | "س"
}

// Returns the screen and the saved mapping that these bursts of keys lead to.
fn after_typing(folder: Str, bursts: [Text]) -> (Text, Text?) {
  program = open("{folder} --new branches")
  for burst in bursts {
    program.type_text(burst)
    _ = tasks.sleep(2s)
  }

  (screen(program), read_file("{folder}/mapping.json"))
}

test "an Esc that arrives together with the next keys still goes back" with scenarios {
  (keys, fields) = each(("e_old\r", "branch_id_old region"), (down + "d", "branch_id name"))

  with_folder(() => {
    program = open_branches()
    press(program, "\rn", "Add a step")
    program.type_text("c" + escape + keys)
    _ = tasks.sleep(1s)
    expect saved_fields(mapping_file).first_items(2).join(" ") == fields
    expect branch_mapping().words().list().join("").contains(`["trim","capitals","pad_zeros"]`)
  })
}

test "keys that arrive at once do just what they do one at a time" (keys: [Keystroke; 12])
    with scenarios {
  texts: List<Text> = keys.map(key => key.text)
  with_folder(() => {
    expect after_typing("fast", [texts.join("")]) == after_typing("slow", texts)
  })
}
