// The export: an approved mapping and its remaining problems, as one web page. A browser, unlike
// most terminals, shows Arabic properly beside French.
import markup
import ./codes { CodeTable }
import ./mapping { Mapping }
import ./problems { Problem }
import ./review { Approval, Review }
import ./wording { quoted, record_numbers, visible }

const style: Html = embed "report_style.html"

pub fn page(review: Review, approval: Approval) -> Html {
  plan = review.mapping
  counts = review.counts()
  """
    <!doctype html>
    <html lang="en">
    <meta charset="utf-8">
    <title>{plan.title}: agreed mapping</title>
    {style}
    <h1>{plan.title}: agreed mapping</h1>
    <p>Approved by {approval.by} at {approval.at}. Fingerprint: {approval.fingerprint}</p>
    <p>Sample records: {review.samples.size}. Converted: {counts.converted}.
    Rejected: {counts.rejected}. Values shortened: {counts.shortened}.
    Keys that collide: {counts.colliding}.</p>
    <h2>Old fields</h2>
    {old_fields(plan)}
    <h2>New fields</h2>
    {new_fields(plan)}
    {code_tables(plan)}
    <h2>Remaining problems: {review.problems.size}</h2>
    {review.problems.map(problem => problem_section(problem))}
    </html>

    """
}

fn grid(headings: [Str], rows: [List<Text>]) -> Html {
  head: List<Html> = headings.map(heading => "<th>{heading}</th>")
  body: List<Html> = rows.map(row => {
    cells: List<Html> = row.map(cell => "<td><bdi>{visible(cell)}</bdi></td>")
    "<tr>{cells}</tr>\n"
  })

  "<table>\n<tr>{head}</tr>\n{body}</table>\n"
}

fn old_fields(plan: Mapping) -> Html {
  var rows = List<List<Text>>(), start = 0
  for field in plan.old_fields {
    key = if field.is_key { "key" } else { "" }
    rows.push([field.name, "{start + 1}–{start + field.width}", key])
    start += field.width
  }

  grid(["Name", "Position", "Role"], rows)
}

fn new_fields(plan: Mapping) -> Html {
  rows: List<List<Text>> = plan.new_fields.map(field => [
    field.name,
    "{field.room}",
    field.role.name,
    field.source else "",
    field.chain.map(step => step.description()).join(" › "),
  ])

  grid(["Name", "Room", "Role", "Source", "Steps"], rows)
}

fn code_tables(plan: Mapping) -> List<Html> {
  var sections = List<Html>()
  for field in plan.new_fields {
    for index, step in field.chain {
      :replace(lookup) = step else continue
      sections.push("<h3>Codes for {field.name}, step {index + 1}</h3>\n{code_table(lookup)}")
    }
  }

  sections
}

fn code_table(lookup: CodeTable) -> Html {
  var rows: List<List<Text>> =
    lookup.codes.map((code, replacement) => [quoted(code), quoted(replacement)])
  rows.sort()
  other = if lookup.default is some(text) { "{quoted(text)}, by default" } else { "rejected" }
  rows.push(["any other", other])
  grid(["Old code", "New code"], rows)
}

fn problem_section(problem: Problem) -> Html {
  rows: List<List<Text>> = problem.examples.map(example => [
    quoted(example.change.before),
    if example.change.after is some(after) { quoted(after) } else { example.change.note },
    record_numbers(example.records, 10),
  ])

  """
    <h3>{problem.subject.label()}: {problem.kind.label()}</h3>
    <p>In {problem.record_count.with_noun("record", "records")}. It {problem.kind.effect().text}.</p>
    {grid(["Old value", "Result", "Records"], rows)}
    """
}
