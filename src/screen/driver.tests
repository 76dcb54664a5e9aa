// Runs the view with no terminal.
import json
import extra/term_ui as ui
import ../app { App }
import ../mapping { Mapping }
import ../review { Review }
import ../starters { Starter }
import ./view

pub data Driver { state: App, session: ui.Session }

pub fn open(starter: Starter) -> Driver {
  (mapping_bytes, samples_bytes) = starter.files()
  plan = json.decode_strict<Mapping>(mapping_bytes) catch e { panic("{e}") }
  samples = samples_bytes.utf8_lossy().lines().map(line => copy line)
  open_review(Review(plan, Frozen.of(samples)))
}

pub fn open_review(take review: Review) -> Driver {
  Driver { state: App { review }, session: ui.Session.new((80, 24)) }
}

// Types the keys, and returns what the screen then shows.
pub fn Driver.press(edit self, keys: Str = "") -> Text {
  @session.send_keys(keys, uses_alt: false)
  frame = @session.render((edit provider) => with ui.View = edit provider {
    view.show(edit @state, Moment.epoch())

    // This stands in for the workspace, whose samples never change here.
    if @state.request.take() is some(:approve(by, at)) {
      @state.review.approve(by, at) catch blocker {
        panic("it asked for a name, but {blocker.text}")
      }
    }
  })

  frame.text()
}

// Like `press`, but with each run of spaces as one, so that a test doesn't depend on column widths.
pub fn Driver.words(edit self, keys: Str = "") -> Text {
  @press(keys).lines().map(line => line.words().list().join(" ")).join("\n")
}
