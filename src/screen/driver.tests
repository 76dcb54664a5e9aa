// Runs the view with no terminal.
import json
import extra/term_ui as ui
import ../app { App }
import ../mapping { Mapping }
import ../review { Review }
import ../starters { Starter }
import ./view
import /test/keystrokes { down, to_problem }

pub data Driver { state: App, session: ui.Session }

pub fn open(starter: Starter) -> Driver {
  (mapping_bytes, samples_bytes) = starter.files()
  plan = json.decode_strict<Mapping>(mapping_bytes) catch e { panic("{e}") }
  samples = samples_bytes.utf8_lossy().lines().map(line => copy line)
  open_review(Review(plan, Frozen.of(samples)))
}

pub fn open_review(take review: Review) -> Driver {
  Driver { state: App { review }, session: ui.Session.new((80, 24)) }
}

// The branches, with TELEX's problem and the shortened names hidden.
pub fn with_two_hidden() -> Driver {
  var user = open(:branches)
  _ = user.press(to_problem(10) + "h" + to_problem(7) + "h")
  user
}

// Types the keys, and returns what the screen then shows.
pub fn Driver.press(edit self, keys: Str = "") -> Text {
  @session.send_keys(keys, uses_alt: false)
  frame = @session.render((edit provider) => with ui.View = edit provider {
    view.show(edit @state, Moment.epoch())

    // This stands in for the workspace, whose samples never change here.
    if @state.request.take() is some(:approve(by, at)) {
      @state.review.approve(by, at) catch blocker {
        panic("it asked for a name, but {blocker.text}")
      }
    }
  })

  frame.text()
}

// Like `press`, but with each run of spaces as one, so that a test doesn't depend on column widths.
pub fn Driver.words(edit self, keys: Str = "") -> Text {
  @press(keys).lines().map(line => line.words().list().join(" ")).join("\n")
}

// Returns the lines in the screen's first panel, below the table's heading.
pub fn table_lines(shown: Str) -> List<Text> {
  lines = shown.lines()[5..]
  bottom = lines.find_where(line => line.starts_with("╰")) else panic("the panel has no end")
  lines[..bottom]
    .map(line => line.replace("│", " ").replace("┃", " ").words().list().join(" "))
    .filter(line => not line.is_empty())
}

// Reads every row of the problems page, by scrolling from its top to its end.
pub fn Driver.rows(edit self) -> List<Text> {
  var rows = table_lines(@press(to_problem(0)))
  for _ in 0..@state.review.problems.size {
    for row in table_lines(@press(down)) { rows.push_unique(row) }
  }

  rows
}
