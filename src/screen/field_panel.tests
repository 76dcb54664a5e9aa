import ./driver { open, with_two_hidden }
import /test/keystrokes { down, end, erase, to_problem }

// Returns what's in the "What happens to" panel, but for the examples.
fn panel_lines(shown: Str) -> List<Text> {
  top = shown.lines().find_where(line => line.contains("What happens to")) else panic("no panel")
  shown.lines()[top..]
    .filter(line => line.starts_with("│") and not line.contains("#"))
    .map(line => copy line.replace("│", "").trim())
    .filter(line => not line.is_empty())
}

test "a field's panel leaves out its hidden problems, and counts only its own" {
  var user = with_two_hidden()
  expect panel_lines(user.words("1" + down + down + each("", "\r", "p")))
    == ["1 hidden", "1 record: blank", "2 records: different values merged"]
  expect panel_lines(user.words("1" + end)) == ["No problems in the samples."]
}

test "the panel beside a table of codes leaves out its field's hidden problems" {
  var user = open(:branches)
  expect panel_lines(user.words(to_problem(5) + "h1" + down.repeat(5) + "\r\r")) == ["1 hidden"]
}

test "after s, a panel has its hidden problems too" {
  var user = with_two_hidden()
  expect panel_lines(user.words("s1" + down + down)) == [
    "1 hidden",
    "1 record: blank",
    "7 records: shortened, hidden (more under Problems)",
    "2 records: different values merged (more under Problems)",
  ]
}

test "a panel whose only problem is hidden says so, until the field is renamed" {
  var user = open(:branches)
  expect panel_lines(user.words(to_problem(9) + "h1" + down.repeat(3))) == ["1 hidden"]
  expect panel_lines(user.words("e" + erase + "nom_ar\r")) == ["5 records: shortened"]
  expect user.rows().has("nom_ar shortened loses detail 5") and not user.words().contains("hidden")
}

test "a key field's panel counts a hidden collision" {
  var user = open(:branches)
  expect panel_lines(user.words("2h1")) == ["1 hidden", "2 records: different values merged"]
}

test "a panel's count of hidden problems leaves room for the examples that it shows" {
  var user = open(:branches)
  shown = user.words(to_problem(8) + "h" + to_problem(3) + "h1" + down + down)
  expect panel_lines(shown) == ["2 hidden", "7 records: shortened (more under Problems)"]
  expect shown.count("→") == 5
}

test "the more problems a panel lists, the fewer examples each has" {
  expect [1, 2, 3, 4, 13].map(count => examples_each(count, false)) == [6, 2, 1, 1, 1]
  expect [1, 2, 3, 4, 13].map(count => examples_each(count, true)) == [5, 2, 1, 1, 1]
}
