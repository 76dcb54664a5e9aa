// fieldmap FOLDER [--new branches|products|blank]
//
// Shows the mapping in FOLDER on the terminal until the user quits.
import cli
import io
import screen_io { ScreenIo }
import system
import tasks
import terminal
import extra/term_ui as ui
import ./folder { Failure }
import ./report
import ./review { Review }
import ./screen/view
import ./starters { Starter }
import ./workspace { Workspace }

// Maps old fixed-width fields to new ones, and shows what would be cut off, merged or lost.
data Options {
  folder: cli.File,   // holds mapping.json and samples.txt
  starter: Starter?,  // start a new mapping in FOLDER
}

Options is cli.Cli { folder as "FOLDER", starter as "--new" }

// The samples were read in this very pass, and were the records that the review counted.
spec fn is_current(review: Review) -> Bool {
  last folder.read_samples(_) returned samples and samples == review.samples.value
}

// What's approved or exported is for the records that are in samples.txt at that moment.
claim before Review.approve(review, _, _) inside Workspace.sync { is_current(review) }
claim before report.page(review, _) inside Workspace.sync { is_current(review) }

// What's exported has just been saved, which would have failed after a colleague's change.
claim before report.page(review, _) inside Workspace.sync {
  last folder.save_document(_, document, _) returned _ and document == review.document()
}

// Nothing else writes a file, so the claims of these four cover the whole program.
claim never uses files except [
  files.read,
  folder.create,
  folder.save_document,
  folder.save_report,
  folder.save_spare_copy,
]

// How long the program has to finish after a signal such as SIGTERM.
const time_to_stop = 5s

// Keys wait together while an edit runs, and Esc and the next key would then be read as Alt.
const key_options = ui.Options { uses_alt: false }

fn run(path: Path, starter: Starter?) -> ui.Ending {
  // However it ends, edits that are still unsaved are dealt with.
  claim after Workspace.open(_) returned _ { Workspace.close called }

  if starter is some(chosen) { folder.create(path, chosen) }
  var work = Workspace.open(path)
  (ending, received) = terminal.full_screen(time_to_stop, screen => with ScreenIo = screen.io() {
    ui.run(edit work, key_options, (edit draft, edit provider) => with ui.View = edit provider {
      view.show(edit draft.app, Clock.now())
      draft.sync(path)

      // After a signal, keys that were typed ahead would use up the time that `close` needs.
      if tasks.is_canceled() { ui.quit() }
    })
  }) catch e {
    work.close(path)
    fail Failure { message: "can't use the terminal: {e}" }
  }

  // If a signal stopped the program, it exits by that signal once main has returned.
  if received is some(signal) { Signals.exit_with_signal(signal) }
  work.close(path)
  ending
}

pub fn main() -> u8 {
  options = cli.read<Options>("fieldmap") catch e { return cli.report(e) }
  ending = run(options.folder.path(), options.starter) catch e {
    return io.report(1, "fieldmap: {system.unquoted_line(e.message)}")
  }

  match ending {
    :quit => 0
    :interrupted => 130  // as a shell reports Ctrl-C
  }
}
