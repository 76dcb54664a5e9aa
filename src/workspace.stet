// Keeps the interface's state and the folder's files in step.
import tasks
import extra/term_ui as ui
import ./app { App }
import ./folder { Failure, KnownVersions }
import ./mapping { Name }
import ./review { Blocker, Document, Review }

const retry_interval = 200ms

// `saved` is the document as it was when it was last opened or saved.
pub type Workspace { pub app: App, saved: Document, known: KnownVersions }

pub fn Workspace.open(path: Path) -> Workspace {
  // It starts from what the two files held, so any approval has their fingerprint.
  claim if succeeds {
    opened = result.app.review
    (last folder.read_samples(_) returned samples and samples == opened.samples.value)
      and last folder.read_document(_) returned (document, _)
      and identical(document.mapping, opened.mapping)
      and document.hidings == opened.hidings
      and (opened.approval is none or opened.approval == document.approval)
  }

  (document, known) = folder.read_document(path)
  review = Review.open(document, Frozen.of(folder.read_samples(path)))
  notice: Text? = if document.approval is some(approval) and review.approval is none {
    "An earlier approval no longer holds.\n"
      + "The files or this program have changed since {approval.by} approved."
  } else {
    none
  }

  Workspace { app: App { review, notice }, saved: review.document(), known }
}

// Call this in each pass of the view. A save that fails is shown, and tried again.
pub fn Workspace.sync(edit self, path: Path) {
  // A document counts as saved only once it has been.
  claim @saved == old @saved
    or any folder.save_document(_, document, _) returned _ { document == @saved }

  // Nothing is left for later: the document is saved, or else the screen says why it isn't.
  claim @app.review.document() == @saved or @app.save_failure is not none

  match @app.request.take() {
    some(:approve(by, at)) => @approve(path, by, at) catch e {
      @app.notice = "Not approved: {e.message}"
    }
    some(:export) => @app.notice = @export(path) catch e { "Not exported: {e.message}" }
    some(:reload_samples) => @app.replace_samples(folder.read_samples(path)) catch e {
      @app.notice = "The samples weren't reloaded: {e.message}"
    }
    none => {}
  }

  // Only a retry waits for the timer, which keys that are typed ahead can hold up for any time.
  if @needs_save() and (@app.save_failure is none or ui.every("save", retry_interval)) {
    @save_edit(path)
  }
}

// This saves in a task of its own, since a panic in the view's would undo the edit too.
fn Workspace.save_edit(edit self, path: Path) {
  self = tasks.isolated(() => {
    var after = copy self
    after.save(path) catch e { after.app.save_failure = e.message }
    after
  }) catch stop {
    @app.save_failure = "{stop}"
    return
  }
}

// Edits that can't be saved are kept somewhere else, and the failure says where.
pub fn Workspace.close(edit self, path: Path) {
  spec latest = (old @app).review.document()
  claim if succeeds {
    latest == old @saved
      or (last folder.save_document(_, document, _) returned _ and document == latest)
  } else {
    (last folder.save_spare_copy(_, document) returned _ and document == latest)
      or any Console.print(text) returned _ { text == folder.encode(latest) }
  }

  if not @needs_save() { return }
  @save(path) catch e {
    document = @app.review.document()
    name = folder.save_spare_copy(path, document) catch _ {
      Console.print(folder.encode(document))
      fail Failure { message: "your mapping wasn't saved, so it's printed above: {e.message}" }
    }

    fail Failure { message: "your mapping is in {name}, since it wasn't saved: {e.message}" }
  }
}

// Fails unless samples.txt holds the records that were counted. If it holds others, it's reloaded.
fn Workspace.check_samples(edit self, path: Path) {
  samples = folder.read_samples(path) catch e {
    fail Failure { message: "the samples can't be read: {e.message}" }
  }

  if samples == @app.review.samples.value { return }
  @app.replace_samples(samples)
  fail Failure { message: "the samples have changed. Look again before approving." }
}

fn Workspace.approve(edit self, path: Path, by: Name, at: Moment) {
  @check_samples(path)
  @app.review.approve(by, at) catch Blocker(blocker) { fail Failure { message: blocker.text } }
}

// Returns what to tell the user. The mapping is saved first even if it hasn't changed, since that
// fails if a colleague has changed the file, and this mapping may no longer be the agreed one.
fn Workspace.export(edit self, path: Path) -> Text {
  if @app.review.approval is not none {
    @check_samples(path)
    @save(path)
  }

  if not folder.save_report(path, @app.review) {
    return "Only an approved mapping can be exported."
  }

  "Exported {folder.report_name}, with {@app.review.problems.size.with_noun("problem", "problems")}."
}

// After a failure the file may hold either version, even if the edit has since been undone.
fn Workspace.needs_save(self) -> Bool {
  @app.review.document() != @saved or @app.save_failure is not none
}

fn Workspace.save(edit self, path: Path) {
  document = @app.review.document()
  folder.save_document(path, document, edit @known)
  @saved = document
  @app.save_failure = none
}
