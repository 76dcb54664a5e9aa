// The state of the interface, and what the user can do to it. There are no ports here.
import ./field_forms
import ./form { Form }
import ./mapping { Mapping }
import ./review { Counts, Document, Review }

pub table Tab | title: Str {
  mapping     | "Mapping"
  problems    | "Problems"
  records     | "Records"
}

// The selected row of each list.
pub data Cursor { field: Size = 0, problem: Size = 0, record: Size = 0 }

pub data App {
  review: Review,
  // What undo goes back to, the latest last.
  earlier: List<Frozen<Document>> = [],
  // The counts before the last edit, to show what it did.
  counts_before: Counts? = none,
  // Why the last save failed, until one succeeds.
  save_failure: Text? = none,
  tab: Tab = :mapping,
  cursor: Cursor = Cursor {},
  form: Form? = none,
}

// Every edit goes through here, and runs the samples again. If `change` fails, nothing changes.
pub fn App.revise<E>(edit self, change: fn(edit Mapping) fails E) {
  var plan = copy @review.mapping
  change(edit plan)
  if plan == @review.mapping { return }
  @earlier.push(Frozen.of(@review.document()))
  @show(Review(plan, @review.samples))
}

pub fn App.undo(edit self) {
  if @earlier.pop() is some(document) { @show(Review.open(document.value, @review.samples)) }
}

fn App.show(edit self, take review: Review) {
  @counts_before = @review.counts()
  @review = review
}

// Acts on the form that's open. If an answer is wrong, the form stays open and says why.
pub fn App.submit(edit self) {
  var submitted = @form.take() else panic("a form is open")
  @accept(submitted) catch invalid {
    submitted.error = invalid.message
    @form = submitted
  }
}

fn App.accept(edit self, submitted: Form) {
  inputs = submitted.inputs
  match submitted.purpose {
    :new_field(slot) => {
      @revise((edit plan) => field_forms.put_new_field(edit plan, slot, inputs))
      @cursor.field = slot.position()
    }
  }
}

// After the last record, it goes on from the first.
pub fn App.select_next_rejected(edit self) {
  outcomes = @review.trial.outcomes
  for distance in 1..=outcomes.size {
    at = (@cursor.record + distance) % outcomes.size
    if not outcomes[at].is_converted() {
      @cursor.record = at
      return
    }
  }
}
