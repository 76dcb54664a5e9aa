// What a terminal sends for each key. The scripts here and the tests in src/ share these.
pub const up = "\x1b[A"
pub const down = "\x1b[B"
pub const right = "\x1b[C"
pub const left = "\x1b[D"
pub const home = "\x1b[H"
pub const end = "\x1b[F"
pub const escape = "\x1b"
pub const erase = "\x15"      // Ctrl-U empties an input.
pub const interrupt = "\x03"  // Ctrl-C

// Makes `region` part of the branches' key, which ends their collision. The first new field has to
// be the selected one.
pub const region_in_key = "1" + down + "e" + up + left + "\r"

// Adds a piece on the pieces page, which reads the old field with this number.
pub fn new_piece(old_field: Size, first: Str = "", last: Str = "", width: Str = "") -> Text {
  "n{right.repeat(old_field)}\t{first}\t{last}\t{width}\r"
}

// Goes to the problems page and selects this row, counting from 0.
pub fn to_problem(row: Size) -> Text { "2" + home + down.repeat(row) }
