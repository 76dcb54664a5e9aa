// Compares pieces with a slow model of their rules, in a world that's small enough for values to
// clash. The model shares only the steps with the program.
import ./codes { CodeTable }
import ./examples { joined_from, review_of }
import ./mapping { Mapping, Role }
import ./pieces { Part, Piece, Reading }
import ./problems { Kind }
import ./review { Review }
import ./room { Room }
import ./steps { Step }
import ./values { Loss, Refusal, Refused }

table Symbol | text: Str {
  one        | "1"
  bar        | "|"
  space      | " "
  nul        | "\0"
  accented   | "é"
  mark       | "\u{301}"
}

table Action     | step: Step {
  trim           | :trim
  pad_zeros      | :pad_zeros
  shorten        | :shorten
  remove_accents | :remove_accents
  strict         | :replace(CodeTable { codes: Map.of_pairs([("1", "X "), ("", "")]) })
  lenient        | :replace(CodeTable { codes: Map.of_pairs([("1", " ")]), default: "Y" })
}

type Position = Int where 1 <= it <= 3

data DrawnReading { is_b: Bool, ends: (Position, Position)?, width: Position?, action: Action? }

type DrawnPiece = reads(DrawnReading) | fixed(Symbol)

// A record has the old fields A and B.
type Line = ([Symbol; 3], [Symbol; 3])

fn DrawnReading.span(self) -> (Position, Position) {
  (a, b) = @ends else (1, 3)
  (min(a, b), max(a, b))
}

fn DrawnReading.chain(self) -> List<Step> {
  if @action is some(action) { [action.step] } else { [] }
}

fn DrawnReading.field(self, line: Line) -> [Symbol; 3] {
  if @is_b { line.1 } else { line.0 }
}

fn DrawnReading.text(self, line: Line) -> Text {
  (first, last) = @span()
  spelled(@field(line)[first - 1..last])
}

fn DrawnPiece.real(self) -> Piece {
  match self {
    :fixed(symbol) => :fixed(symbol.text)
    :reads(drawn) => :reads(Reading {
      old_field: if drawn.is_b { "B" } else { "A" },
      part: drawn.ends.map(_ => Part { first: drawn.span().0, last: drawn.span().1 }),
      width: drawn.width,
      chain: drawn.chain(),
    })
  }
}

fn spelled(symbols: [Symbol]) -> Text { symbols.map(symbol => symbol.text).join("") }

fn is_spaces_and_nuls(text: Str) -> Bool { text.chars.all(char => char is ' ' | '\0') }

// A mark that follows a space or a control character belongs to no letter.
fn is_cut_at(symbols: [Symbol], at: Int) -> Bool {
  0 < at < symbols.size and symbols[at] is :mark and symbols[at - 1] is not :nul | :space
}

fn readings(drawn: [DrawnPiece]) -> List<DrawnReading> {
  drawn.filter_map(piece => if piece is :reads(reading) { reading } else { none })
}

// The new field has 10 bytes, and no steps of its own. Fails with a Refused.
fn expected_value(drawn: [DrawnPiece], role: Role, line: Line) -> (Text, Set<Loss>) {
  var texts = List<Text>(), losses = Set<Loss>(), blanks = 0
  for piece in drawn {
    match piece {
      :fixed(symbol) => texts.push(symbol.text)
      :reads(reading) => {
        (first, last) = reading.span()
        if is_cut_at(reading.field(line), first - 1) or is_cut_at(reading.field(line), last) {
          fail Refused { reason: :cuts_character, at: "" }
        }

        room = Room { width: reading.width else (last - first + 1) }
        made = steps.run_chain(reading.chain(), reading.text(line), room)
        losses.extend(made.losses)
        if is_spaces_and_nuls(made.text) {
          blanks += 1
        } else {
          texts.push(made.text.trim_end_chars(" "))
        }
      }
    }
  }

  joined = texts.join("")
  if is_spaces_and_nuls(joined) or (blanks > 0 and blanks == readings(drawn).size) {
    if role is :optional { return ("", losses) }
    fail Refused { reason: :blank, at: "" }
  }

  text = joined.trim_end_chars(" ")
  if text.size > 10 { fail Refused { reason: :too_long, at: "" } }
  (text, losses)
}

fn were_different(drawn: [DrawnPiece], a: Line, b: Line) -> Bool {
  readings(drawn).any(reading => {
    (mine, theirs) = (reading.text(a), reading.text(b))
    mine.trim() != theirs.trim() and not (is_spaces_and_nuls(mine) and is_spaces_and_nuls(theirs))
  })
}

// Each run of positions that nothing reads, as the Problems page names it, with what it holds.
fn expected_left_behind(drawn: [DrawnPiece], line: Line) -> Set<(Text, Text)> {
  var left = Set<(Text, Text)>()
  for (name, symbols) in [("A", line.0), ("B", line.1)] {
    spans = readings(drawn).filter(each => each.is_b == (name == "B")).map(each => each.span())
    unread = [1, 2, 3].filter(at => not spans.any(((first, last)) => first <= at <= last))
    for first in unread {
      if unread.has(first - 1) { continue }
      var last = first
      while unread.has(last + 1) { last += 1 }
      text = spelled(symbols[first - 1..last])
      label = if spans.is_empty() { "{name}" } else { "{name} {first}–{last}" }
      if not is_spaces_and_nuls(text) { left.add((label, text.trim_end_chars(" "))) }
    }
  }

  left
}

// The subject and the old value of each example of this kind that has this record.
fn listed(review: Review, kind: Kind, at: Size) -> Set<(Text, Text)> {
  var found = Set<(Text, Text)>()
  for problem in review.problems.value {
    for example in problem.examples {
      if problem.kind == kind and example.records.has(at) {
        found.add((problem.subject.label(), example.change.before))
      }
    }
  }

  found
}

test "pieces give, refuse, merge and leave behind just what the model says" (
  first: DrawnPiece,
  more: [DrawnPiece?; 3],
  role: Role,
  drawn_lines: [Line; 12],
) {
  drawn = [first] + more.filter_map(piece => piece)
  lines = drawn_lines.filter(line => not is_cut_at([line.0[2], line.1[0]], 1))
  samples = lines.map(line => spelled(line.0) + spelled(line.1))
  plan = joined_from([3, 3], drawn.map(piece => piece.real()), role)
  review = review_of(plan, samples.map(sample => sample[..]))
  results: List<Text?> = lines.map(line => expected_value(drawn, role, line).0 catch _ { none })

  for at, line in lines {
    :read(record) = review.trial.outcomes[at] else panic("it fits the layout")
    match record.cells[0] {
      :filled(value) => {
        expect expected_value(drawn, role, line) == (value.text, Set.of(value.losses))
        expect Set.of(value.losses).size == value.losses.size
      }
      :refused(refused) => {
        reason: Refusal? = {
          _ = expected_value(drawn, role, line)
          none
        } catch e {
          e.reason
        }

        expect reason == refused.reason
      }
    }

    var is_merged = false, collides = false
    for other_at, other in lines {
      if results[at] is none or results[at] != results[other_at] { continue }
      if were_different(drawn, line, other) { is_merged = true }
      if role is :key and line != other { collides = true }
    }

    before = readings(drawn).map(reading => copy reading.text(line).trim_end_chars(" ")).join("|")
    expect listed(review, :merged, at).keys() == if is_merged { [("id", before)] } else { [] }
    expect listed(review, :left_behind, at) == expected_left_behind(drawn, line)
    expect not collides or review.blocker() == :collision
  }
}
