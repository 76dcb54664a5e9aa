import ./examples { part_of, review_of, towns, with_steps }
import ./mapping { OldField }

fn exported(plan: Mapping, lines: [Str]) -> Text {
  var review = review_of(plan, lines)
  review.approve("Salma", Moment.epoch()) catch _ { panic("nothing blocks it") }
  page(review, review.approval else panic("it's approved")).text()
}

fn row(cells: [Str]) -> Text { cells.map(cell => "<td><bdi>{cell}</bdi></td>").join("") }

fn plain(html: Str) -> Text { html.replace("&quot;", "\"").replace("&#34;", "\"") }

test "the export has the whole mapping, its codes and its default" {
  var plan = towns()
  lookup = CodeTable { codes: Map.of_pairs([("Rabat", "RBA")]), default: "OTHER" }
  plan.new_fields[1].chain = [:trim, :replace(lookup)]
  html = plain(exported(plan, ["001Rabat   ", "002Safi    ", "3"]))
  expect html.contains("Approved by Salma") and html.contains("Sample records: 3. Converted: 2.")
  expect html.contains(row(["NAME", "4–11", ""]))
  expect html.contains(row([
    "name",
    "5 bytes",
    "required",
    "NAME",
    `trim › 1 code, default "OTHER"`,
  ]))
  expect html.contains(row([`"Rabat"`, `"RBA"`]))
  expect html.contains(row(["any other", `"OTHER", by default`]))
  expect html.contains("name: given the default")
    and html.contains(row([`"Safi"`, `"OTHER"`, "#2"]))
  expect html.contains(row([`"3"`, "has 1 character, not 11", "#3"]))
}

test "the export has every piece, with its positions, width, steps, codes and default" {
  var plan = towns()
  lookup = CodeTable { codes: Map.of_pairs([("1", "X")]), default: "Y" }
  plan.new_fields[1].room.unit = :chars
  plan.new_fields[1].pieces = [
    part_of("NAME", 2, 3),
    :fixed(" <\u{a0}"),
    with_steps("CODE", [:strip_zeros, :replace(lookup)], 7),
  ]
  plan.new_fields[1].chain = [:shorten]
  html = plain(exported(plan, ["001Rabat   "]))
  expect html.contains("How pieces are joined") and html.count("<h3>Pieces of") == 1
  expect html.contains(row(["1", "NAME", "2–3", "2 chars", ""]))
  expect html.contains(row(["2", `fixed text " &lt;‹U+00A0›"`, "", "", ""]))
  expect html.contains(row(["3", "CODE", "1–3", "7 chars", `strip zeros › 1 code, default "Y"`]))
  expect html.contains("Codes for name, piece 3, step 2") and html.contains(row([`"1"`, `"X"`]))
  expect html.contains(row(["any other", `"Y", by default`]))
  expect html.contains("NAME 4–8: not carried over") and html.contains(row([`"at"`, "", "#1"]))
}

test "a rare problem isn't crowded out by a common one" {
  var lines = List.filled_by(500, n => "{n.zero_pad(3)}Long {n.zero_pad(3)}")
  lines.append(["500Rabat   ", "501        ", "500Safi    "])
  html = plain(exported(towns(), lines.map(line => line[..])))
  expect html.count("needs 8 bytes") == 500
  expect html.contains("name: blank") and html.contains(row([`""`, "", "#502"]))
  expect html.contains("old key is repeated") and html.contains("#501 #503")
}

// The claims say that each example has a row. These are what the rows say, under which heading.
test "every kind of problem that can remain is under its own heading" {
  var plan = towns()
  plan.old_fields.push(OldField { name: "NOTE", width: 1 })
  plan.new_fields[1].chain = [:shorten]
  lines = ["001Tanger  x", "002Tange    ", "002         ", "00e\u{301}Rabat   "]
  sections = plain(exported(plan, lines)).split_text("<h3>").list()
  expected: List<(Text, List<Text>)> = [
    (
      "(record): doesn&#39;t fit the old layout",
      [row(["\"{lines[3]}\"", "CODE ends inside a character", "#4"])],
    ),
    ("name: blank", [row([`""`, "", "#3"])]),
    ("name: shortened", [row([`"Tanger"`, `"Tange"`, "#1"])]),
    (
      "name: different values merged",
      [row([`"Tanger"`, `"Tange"`, "#1"]), row([`"Tange"`, `"Tange"`, "#2"])],
    ),
    ("NOTE: not carried over", [row([`"x"`, "", "#1"])]),
    ("(key): old key is repeated", [row([`"002"`, "", "#2 #3"])]),
  ]

  expect sections.size == expected.size + 1
  for at, (heading, rows) in expected {
    section = sections[at + 1]
    expect section.starts_with("{heading}</h3>") and section.count("<tr><td>") == rows.size
    expect rows.all(each => section.contains(each))
  }
}

test "a sample can't put markup in the page" {
  expect not exported(towns(), ["001Rabat   ", "002<script>"]).contains("<script>")
}
