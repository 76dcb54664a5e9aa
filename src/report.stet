// The export: an approved mapping and its remaining problems, as one web page. A browser, unlike
// most terminals, shows Arabic properly beside French.
import markup
import ./codes { CodeTable }
import ./mapping { Mapping }
import ./problems { Example, Problem }
import ./review { Approval, Review }
import ./wording { quoted, record_numbers, visible }

const style: Html = embed "report_style.html"

spec fn shows(whole: Html, piece: Html) -> Bool { has_text(whole, piece.text()) }

spec fn has_text(whole: Html, text: [u8]) -> Bool {
  opaque
  whole.text().contains(text)
}

proof fn shows_all_of(whole: Html, piece: Html, text: [u8]) {
  about has_text(whole, piece.text()), has_text(piece, text)
  claim if shows(whole, piece) and has_text(piece, text) { has_text(whole, text) }
}

pub fn page(review: Review, approval: Approval) -> Html {
  proved require review.approval == approval
  claim every problem in review.problems { shows(result, problem_section(problem)) }
  claim every problem in review.problems {
    every example in problem.examples {
      has_text(result, visible(quoted(example.change.before)).html_escaped())
    }
  }

  claim shows(result, old_fields(review.mapping)) and shows(result, new_fields(review.mapping))
  claim every section in code_tables(review.mapping) { shows(result, section) }
  claim every field in review.mapping.new_fields {
    every step in field.chain {
      if step is :replace(lookup) { shows(result, code_table(lookup)) }
    }
  }

  plan = review.mapping
  joined([
    summary(review, approval),
    "\n<h2>Old fields</h2>\n",
    old_fields(plan),
    "\n<h2>New fields</h2>\n",
    new_fields(plan),
    "\n",
    joined(code_tables(plan)),
    "\n<h2>Remaining problems: {review.problems.size}</h2>\n",
    joined(review.problems.map(problem => problem_section(problem))),
    "\n</html>\n",
  ])
}

fn summary(review: Review, approval: Approval) -> Html {
  plan = review.mapping
  counts = review.counts()
  """
    <!doctype html>
    <html lang="en">
    <meta charset="utf-8">
    <title>{plan.title}: agreed mapping</title>
    {style}
    <h1>{plan.title}: agreed mapping</h1>
    <p>Approved by {approval.by} at {approval.at}. Fingerprint: {approval.fingerprint}</p>
    <p>Sample records: {review.samples.size}. Converted: {counts.converted}.
    Rejected: {counts.rejected}. Values shortened: {counts.shortened}.
    Keys that collide: {counts.colliding}.</p>
    """
}

fn grid(headings: [Str], rows: [List<Text>]) -> Html {
  claim every cells in rows { shows(result, grid_row(cells)) }

  head: List<Html> = headings.map(heading => "<th>{heading}</th>")
  body = joined(rows.map(cells => grid_row(cells)))
  joined(["<table>\n<tr>{head}</tr>\n", body, "</table>\n"])
}

fn grid_row(cells: [Text]) -> Html {
  claim every cell in cells { has_text(result, visible(cell).html_escaped()) }

  body = joined(cells.map(cell => grid_cell(cell)))
  joined(["<tr>", body, "</tr>\n"])
}

fn grid_cell(text: Str) -> Html {
  claim has_text(result, visible(text).html_escaped())

  "<td><bdi>{visible(text)}</bdi></td>"
}

fn joined(pieces: [Html]) -> Html {
  claim every piece in pieces { shows(result, piece) }

  Html.join(pieces)
}

fn old_fields(plan: Mapping) -> Html {
  var rows = List<List<Text>>(), start = 0
  for field in plan.old_fields {
    key = if field.is_key { "key" } else { "" }
    rows.push([field.name, "{start + 1}–{start + field.width}", key])
    start += field.width
  }

  grid(["Name", "Position", "Role"], rows)
}

fn new_fields(plan: Mapping) -> Html {
  rows: List<List<Text>> = plan.new_fields.map(field => [
    field.name,
    "{field.room}",
    field.role.name,
    field.source_description(),
    field.chain.map(step => step.description()).join(" › "),
  ])

  grid(["Name", "Room", "Role", "Source", "Steps"], rows)
}

fn code_tables(plan: Mapping) -> List<Html> {
  claim every field in plan.new_fields {
    every step in field.chain {
      if step is :replace(lookup) {
        any section in result { shows(section, code_table(lookup)) }
      }
    }
  }

  var sections = List<Html>()
  for field in plan.new_fields {
    for index, step in field.chain {
      :replace(lookup) = step else continue
      heading: Html = "<h3>Codes for {field.name}, step {index + 1}</h3>\n"
      sections.push(joined([heading, code_table(lookup)]))
    }
  }

  sections
}

fn code_table(lookup: CodeTable) -> Html {
  claim every code, replacement in lookup.codes {
    shows(result, grid_row([quoted(code), quoted(replacement)]))
  }

  var rows: List<List<Text>> =
    lookup.codes.map((code, replacement) => [quoted(code), quoted(replacement)])
  rows.sort()
  other = if lookup.default is some(text) { "{quoted(text)}, by default" } else { "rejected" }
  rows.push(["any other", other])
  grid(["Old code", "New code"], rows)
}

fn example_cells(example: Example) -> List<Text> {
  claim result.size == 3 and result[0] == quoted(example.change.before)

  [
    quoted(example.change.before),
    if example.change.after is some(after) { quoted(after) } else { example.change.note },
    record_numbers(example.records, 10),
  ]
}

fn problem_section(problem: Problem) -> Html {
  claim has_text(result, problem.subject.label().html_escaped())
  claim has_text(result, problem.kind.label().html_escaped())
  claim every example in problem.examples { shows(result, grid_row(example_cells(example))) }
  claim every example in problem.examples {
    has_text(result, visible(quoted(example.change.before)).html_escaped())
  }

  rows = problem.examples.map(example => example_cells(example))
  heading: Html = "<h3>{problem.subject.label()}: {problem.kind.label()}</h3>\n"
  joined([
    heading,
    "<p>In {problem.record_count.with_noun("record", "records")}. It {problem.kind.effect().text}.</p>\n",
    grid(["Old value", "Result", "Records"], rows),
  ])
}
