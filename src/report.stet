// The export: an approved mapping and its remaining problems, as one web page. A browser, unlike
// most terminals, shows Arabic properly beside French.
import markup
import ./codes { CodeTable }
import ./mapping { Mapping, NewField }
import ./pieces { Part }
import ./problems { Example, Problem }
import ./review { Approval, Review }
import ./steps { Step, describe_chain }
import ./wording { quoted, record_numbers, spelled_out }

const style: Html = embed "report_style.html"

spec fn shows(whole: Html, piece: Html) -> Bool { has_text(whole, piece.text()) }

spec fn has_text(whole: Html, text: [u8]) -> Bool {
  opaque
  whole.text().contains(text)
}

proof fn shows_all_of(whole: Html, piece: Html, text: [u8]) {
  about has_text(whole, piece.text()), has_text(piece, text)
  claim if shows(whole, piece) and has_text(piece, text) { has_text(whole, text) }
}

pub fn page(review: Review, approval: Approval) -> Html {
  proved require review.approval == approval
  claim every problem in review.problems { shows(result, problem_section(problem)) }
  claim every problem in review.problems {
    every example in problem.examples {
      has_text(result, spelled_out(quoted(example.change.before)).html_escaped())
    }
  }

  claim shows(result, old_fields(review.mapping)) and shows(result, new_fields(review.mapping))
  claim every field in review.mapping.new_fields {
    if field.plain_source() is none { shows(result, piece_table(review.mapping, field)) }
  }

  claim every field in review.mapping.new_fields { shows(result, code_tables(field)) }
  claim every field in review.mapping.new_fields {
    every step in field.all_steps() {
      if step is :replace(lookup) { shows(result, code_table(lookup)) }
    }
  }

  plan = review.mapping
  joined([
    summary(review, approval),
    "\n<h2>Old fields</h2>\n",
    old_fields(plan),
    "\n<h2>New fields</h2>\n",
    new_fields(plan),
    "\n",
    piece_tables(plan),
    joined(plan.new_fields.map(field => code_tables(field))),
    "\n<h2>Remaining problems: {review.problems.size}</h2>\n",
    joined(review.problems.map(problem => problem_section(problem))),
    "\n</html>\n",
  ])
}

fn summary(review: Review, approval: Approval) -> Html {
  plan = review.mapping
  counts = review.counts()
  """
    <!doctype html>
    <html lang="en">
    <meta charset="utf-8">
    <title>{plan.title}: agreed mapping</title>
    {style}
    <h1>{plan.title}: agreed mapping</h1>
    <p>Approved by {approval.by} at {approval.at}. Fingerprint: {approval.fingerprint}</p>
    <p>Sample records: {review.samples.size}. Converted: {counts.converted}.
    Rejected: {counts.rejected}. Values shortened: {counts.shortened}.
    Keys that collide: {counts.colliding}.</p>
    """
}

fn grid(headings: [Str], rows: [List<Text>]) -> Html {
  claim every cells in rows { shows(result, grid_row(cells)) }

  head: List<Html> = headings.map(heading => "<th>{heading}</th>")
  body = joined(rows.map(cells => grid_row(cells)))
  joined(["<table>\n<tr>{head}</tr>\n", body, "</table>\n"])
}

fn grid_row(cells: [Text]) -> Html {
  claim every cell in cells { has_text(result, spelled_out(cell).html_escaped()) }

  body = joined(cells.map(cell => grid_cell(cell)))
  joined(["<tr>", body, "</tr>\n"])
}

fn grid_cell(text: Str) -> Html {
  claim has_text(result, spelled_out(text).html_escaped())

  "<td><bdi>{spelled_out(text)}</bdi></td>"
}

fn joined(pieces: [Html]) -> Html {
  claim every piece in pieces { shows(result, piece) }

  Html.join(pieces)
}

fn old_fields(plan: Mapping) -> Html {
  var rows = List<List<Text>>(), start = 0
  for field in plan.old_fields {
    key = if field.is_key { "key" } else { "" }
    rows.push([field.name, "{start + 1}–{start + field.width}", key])
    start += field.width
  }

  grid(["Name", "Position", "Role"], rows)
}

fn new_fields(plan: Mapping) -> Html {
  rows: List<List<Text>> = plan.new_fields.map(field => [
    field.name,
    "{field.room}",
    field.role.name,
    field.source_description(),
    describe_chain(field.chain),
  ])

  grid(["Name", "Room", "Role", "Source", "Steps"], rows)
}

const joining_rules: Html = """
  <h3>How pieces are joined</h3>
  <ol>
  <li>A piece is fixed text, or reads an old field. Its positions count Unicode code points from 1
  within that field, and include both ends. A part that begins or ends between a letter and its
  marks is refused.</li>
  <li>Each piece that reads goes through its own steps. Only its own padding and shortening use its
  width. The first piece that's refused refuses the field, and so rejects the record.</li>
  <li>A lone piece is passed on as it is. Among several, one that reads loses the spaces at its end,
  and adds nothing if it ends up blank. A blank has only white space, control characters and
  characters that Unicode says to ignore.</li>
  <li>The pieces are joined in order, with nothing between them. Fixed text is kept exactly as it is
  between its quotes. But if there are several pieces, and some read, and all of those end up blank,
  the joined value is empty, fixed text and all.</li>
  <li>The new field's own steps, room and role then apply to the joined value.</li>
  </ol>

  """

// The table of new fields already says all that there is to say of a plain source.
fn piece_tables(plan: Mapping) -> Html {
  claim every field in plan.new_fields {
    if field.plain_source() is none { shows(result, piece_table(plan, field)) }
  }

  fields = plan.new_fields.filter(field => field.plain_source() is none)
  if fields.is_empty() { return "" }
  joined([joining_rules, joined(fields.map(field => piece_table(plan, field)))])
}

fn piece_table(plan: Mapping, field: NewField) -> Html {
  claim every at in 0..field.pieces.size { shows(result, grid_row(piece_cells(plan, field, at))) }

  heading: Html = "<h3>Pieces of {field.name}</h3>\n"
  rows = List.filled_by(field.pieces.size, at => piece_cells(plan, field, at))
  joined([heading, grid(["Piece", "Source", "Positions", "Width", "Steps"], rows)])
}

fn piece_cells(plan: Mapping, field: NewField, at: Size) -> List<Text> {
  match field.pieces[at] {
    :fixed(text) => ["{at + 1}", "fixed text {quoted(text)}", "", "", ""]
    :reads(reading) => {
      source = plan.old_fields[plan.source_index(reading) else panic("it's approved")]
      [
        "{at + 1}",
        source.name,
        "{reading.part else Part { first: 1, last: source.width }}",
        "{reading.room(source.width, field.room.unit)}",
        describe_chain(reading.chain),
      ]
    }
  }
}

spec fn have_tables(sections: [Html], chain: [Step]) -> Bool {
  every step in chain {
    if step is :replace(lookup) {
      any section in sections { shows(section, code_table(lookup)) }
    }
  }
}

fn code_tables(field: NewField) -> Html {
  claim every step in field.all_steps() {
    if step is :replace(lookup) { shows(result, code_table(lookup)) }
  }

  var sections = List<Html>()
  for at, piece in field.pieces {
    invariant every i in 0..at { have_tables(sections, field.pieces[i].chain()) }

    sections.append(chain_tables("{field.name}, piece {at + 1}", piece.chain()))
  }

  sections.append(chain_tables(field.name, field.chain))
  joined(sections)
}

fn chain_tables(owner: Str, chain: [Step]) -> List<Html> {
  claim have_tables(result, chain)

  var sections = List<Html>()
  for index, step in chain {
    :replace(lookup) = step else continue
    heading: Html = "<h3>Codes for {owner}, step {index + 1}</h3>\n"
    sections.push(joined([heading, code_table(lookup)]))
  }

  sections
}

fn code_table(lookup: CodeTable) -> Html {
  claim every code, replacement in lookup.codes {
    shows(result, grid_row([quoted(code), quoted(replacement)]))
  }

  var rows: List<List<Text>> =
    lookup.codes.map((code, replacement) => [quoted(code), quoted(replacement)])
  rows.sort()
  other = if lookup.default is some(text) { "{quoted(text)}, by default" } else { "rejected" }
  rows.push(["any other", other])
  grid(["Old code", "New code"], rows)
}

fn example_cells(example: Example) -> List<Text> {
  claim result.size == 3 and result[0] == quoted(example.change.before)

  [
    quoted(example.change.before),
    if example.change.after is some(after) { quoted(after) } else { example.change.note },
    record_numbers(example.records, 10),
  ]
}

fn problem_section(problem: Problem) -> Html {
  claim has_text(result, problem.subject.label().html_escaped())
  claim has_text(result, problem.kind.label().html_escaped())
  claim every example in problem.examples { shows(result, grid_row(example_cells(example))) }
  claim every example in problem.examples {
    has_text(result, spelled_out(quoted(example.change.before)).html_escaped())
  }

  rows = problem.examples.map(example => example_cells(example))
  heading: Html = "<h3>{problem.subject.label()}: {problem.kind.label()}</h3>\n"
  joined([
    heading,
    "<p>In {problem.record_count.with_noun("record", "records")}. It {problem.kind.effect().text}.</p>\n",
    grid(["Old value", "Result", "Records"], rows),
  ])
}
