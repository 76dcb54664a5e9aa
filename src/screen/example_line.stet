// One example of a problem: its records, its old value and what became of that.
import unicode
import extra/term_ui as ui
import extra/tui { Run, Style }
import ../problems { Example, Kind }
import ../wording { quoted, record_numbers, spelled_out }
import ./styles

pub fn show(kind: Kind, example: Example) {
  change = example.change
  var runs: List<Run> = [
    Run { text: "  {record_numbers(example.records, 2).pad_end(4)} ", style: styles.muted },
  ]
  runs.append(old_value_runs(kind, change.before, change.after else ""))
  if change.after is some(after) { runs.push(Run { text: " → {quoted(after)}" }) }
  runs.push(Run { text: " {spelled_out(change.note)}", style: styles.muted })
  ui.styled_text(runs)
}

// The part that's cut off is underlined, if the rest was left as it was.
fn old_value_runs(kind: Kind, before: Str, after: Str) -> List<Run> {
  if kind == :lost(:shortened) and unicode.trim(before).strip_prefix(after) is some(cut) {
    return [
      Run { text: "\"{spelled_out(after)}" },
      Run { text: spelled_out(cut), style: Style { ..styles.bad, underline: true } },
      Run { text: "\"" },
    ]
  }

  [Run { text: quoted(before) }]
}
