// The state of the interface, and what the user can do to it. There are no ports here.
import ./review { Review }

pub table Tab | title: Str {
  mapping     | "Mapping"
  problems    | "Problems"
}

// The selected row of each list.
pub data Cursor { field: Size = 0, problem: Size = 0 }

pub data App { review: Review, tab: Tab = :mapping, cursor: Cursor = Cursor {} }
