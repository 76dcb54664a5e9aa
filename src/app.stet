// The state of the interface, and what the user can do to it. There are no ports here.
import ./review { Review }

pub table Tab | title: Str {
  mapping     | "Mapping"
  problems    | "Problems"
  records     | "Records"
}

// The selected row of each list.
pub data Cursor { field: Size = 0, problem: Size = 0, record: Size = 0 }

pub data App { review: Review, tab: Tab = :mapping, cursor: Cursor = Cursor {} }

// After the last record, it goes on from the first.
pub fn App.select_next_rejected(edit self) {
  outcomes = @review.trial.outcomes
  for distance in 1..=outcomes.size {
    at = (@cursor.record + distance) % outcomes.size
    if not outcomes[at].is_converted() {
      @cursor.record = at
      return
    }
  }
}
