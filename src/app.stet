// The state of the interface, and what the user can do to it. There are no ports here.
import ./code_list { CodeRow }
import ./codes { CodeTable }
import ./field_forms
import ./form { Form, Input, Invalid, Slot }
import ./hiding { Hiding }
import ./mapping { Mapping, Name, NewField }
import ./piece_forms
import ./pieces { Piece }
import ./review { Counts, Document, Review, differs_only_in_hiding }
import ./step_forms
import ./steps { Step }

pub type Page = mapping | pieces | chain | codes | problems | records | layout

// The page that's shown, and the selected row of each list. On the pieces and chain pages, there is
// a selected field, and on the codes page its selected step replaces codes.
pub data Cursor {
  page: Page = :mapping,
  field: Size = 0,
  piece: Size = 0,
  // The piece whose steps the chain and codes pages show. If it's none, they show the field's own.
  open_piece: Size? = none,
  step: Size = 0,
  code: Size = 0,
  // A position among all of the problems, hidden or not.
  problem: Size = 0,
  record: Size = 0,
  old_field: Size = 0,
}

// What was replaced by an edit, or by hiding a problem or bringing one back.
pub type Replaced = document(Document) | hidings(List<Hiding>)

// How things were just before one of those.
pub data Earlier { replaced: Replaced, cursor: Cursor }

// Work that needs files, which the workspace does once the view has run.
pub type Request = approve(by: Name, at: Moment) | export | reload_samples

pub data App {
  review: Review,
  // What undo goes back to, the latest last.
  earlier: List<Frozen<Earlier>> = [],
  // The counts before the last edit, to show what it did.
  counts_before: Counts? = none,
  request: Request? = none,
  // A message that lasts until the next key.
  notice: Text? = none,
  // Why the last save failed, until one succeeds.
  save_failure: Text? = none,
  cursor: Cursor = Cursor {},
  // This isn't in the cursor, since undo leaves it alone.
  shows_hidden: Bool = false,
  // What the codes page lists. It's kept because finding it reads every sample.
  code_rows: Frozen<List<CodeRow>> = Frozen.of([]),
  form: Form? = none,
  is_adding_step: Bool = false,
}

// Every edit goes through here, and runs the samples again. If `change` fails, nothing changes.
pub fn App.revise<E>(edit self, change: fn(edit Mapping) fails E) {
  // An edit that changes the mapping withdraws the approval.
  claim identical(@review, old @review) or @review.approval is none
  claim @review.samples == old @review.samples and @review.hidings == old @review.hidings
  claim if fails { identical(self, old self) }

  var plan = copy @review.mapping
  change(edit plan)
  if plan == @review.mapping { return }
  @remember(:document(@review.document()))
  @show(Review.open(Document { mapping: plan, hidings: @review.hidings }, @review.samples))
}

// Hides the selected problem, or brings it back. This isn't an edit, and runs no samples.
pub fn App.toggle_hidden(edit self) {
  claim differs_only_in_hiding(@review, old @review)
  claim @earlier.last() is some(last) and last.replaced == :hidings(old @review.hidings)

  @remember(:hidings(@review.hidings))
  @review.toggle_hidden(@cursor.problem)
}

fn App.remember(edit self, take replaced: Replaced) {
  @earlier.push(Frozen.of(Earlier { replaced, cursor: @cursor }))
}

pub fn App.undo(edit self) {
  // It brings back the earlier mapping, and no approval but the one that it had then.
  claim if (old @earlier).last() is some(last) and last.replaced is :document(document) {
    identical(@review.mapping, document.mapping)
      and @review.hidings == document.hidings
      and (@review.approval is none or @review.approval == document.approval)
  }

  // Undoing a hiding leaves the approval alone, even one that has been given since.
  claim if (old @earlier).last() is some(last) and last.replaced is :hidings(hidings) {
    differs_only_in_hiding(@review, old @review) and @review.hidings == hidings
  }

  claim @review.samples == old @review.samples

  earlier = @earlier.pop() else return
  @cursor = earlier.cursor
  match earlier.replaced {
    :document(document) => @show(Review.open(document, @review.samples))
    :hidings(hidings) => @review.set_hidings(hidings)
  }
}

// An approval lasts only if the samples are the same as before.
pub fn App.replace_samples(edit self, take samples: List<Text>) {
  claim identical(@review.mapping, old @review.mapping) and @review.samples.value == old samples
  claim @review.approval is none or @review.approval == old @review.approval
  claim @review.hidings == old @review.hidings

  if @cursor.record >= samples.size { @cursor.record = 0 }
  @notice = "Read {samples.size.with_noun("record", "records")}."
  @show(Review.open(@review.document(), Frozen.of(samples)))
}

fn App.show(edit self, take review: Review) {
  if @review.approval is not none and review.approval is none {
    @notice = "That change withdrew the approval."
  }

  @counts_before = @review.counts()
  @review = review
  if @cursor.page is :codes { @open_codes() }
}

// Returns the positions of the problems that are in sight, in order.
pub fn App.listed_problems(self) -> List<Size> {
  claim every at in 0..@review.problems.size {
    result.has(at) == (@shows_hidden or not @review.is_hidden[at])
  }

  var listed = List<Size>()
  for at, is_hidden in @review.is_hidden {
    if @shows_hidden or not is_hidden { listed.push(at) }
  }

  listed
}

pub fn App.field(self) -> read NewField { @review.mapping.new_fields[@cursor.field] }

pub fn App.revise_pieces<E>(edit self, change: fn(edit List<Piece>) fails E) {
  field = @cursor.field
  @revise((edit plan) => change(edit plan.new_fields[field].pieces))
}

fn App.put_piece(edit self, slot: Slot, piece: Piece) {
  @revise_pieces((edit pieces) => slot.put(edit pieces, piece))
  @cursor.piece = slot.position()
}

pub fn App.open_chain(edit self, piece: Size?) {
  (@cursor.page, @cursor.open_piece, @cursor.step) = (:chain, piece, 0)
}

pub fn App.chain(self) -> [Step] { @field().chain_of(@cursor.open_piece) }

// Says whose steps are open.
pub fn App.chain_name(self) -> Text {
  if @cursor.open_piece is some(at) { "piece {at + 1} of {@field().name}" } else { @field().name }
}

pub fn App.revise_chain<E>(edit self, change: fn(edit List<Step>) fails E) {
  (field, piece) = (@cursor.field, @cursor.open_piece)
  @revise((edit plan) => {
    at = piece else return change(edit plan.new_fields[field].chain)
    :reads(reading) = edit plan.new_fields[field].pieces[at] else panic("fixed text has no steps")
    change(edit reading.chain)
  })
}

pub fn App.put_step(edit self, slot: Slot, step: Step) {
  @revise_chain((edit chain) => slot.put(edit chain, step))
  @cursor.step = slot.position()
}

pub fn App.open_codes(edit self) {
  @cursor.page = :codes
  @code_rows = Frozen.of(code_list.rows(@review, @field(), @cursor.open_piece, @cursor.step))
}

pub fn App.code_table(self) -> read CodeTable { code_list.table_at(@chain(), @cursor.step) }

pub fn App.revise_codes<E>(edit self, change: fn(edit CodeTable) fails E) {
  var lookup = copy @code_table()
  change(edit lookup)
  @put_step(:replace(@cursor.step), :replace(lookup))
}

// Asks who approves, or shows why nobody can.
pub fn App.begin_approval(edit self) {
  if @review.blocker() is some(blocker) {
    @notice = "It can't be approved: {blocker.text}."
    if blocker is :collision {
      (@cursor.page, @cursor.problem) = (:problems, 0)
      if not @listed_problems().has(0) {
        @notice = "It can't be approved: {blocker.text}. That problem is hidden."
      }
    }

    return
  }

  remaining = @review.problems.size.with_noun("problem", "problems")
  rejected = @review.trial.rejected.with_noun("rejected record", "rejected records")
  @form = Form {
    title: "Approve this mapping",
    purpose: :approval,
    note: "No keys collide. It leaves {remaining} and {rejected}.",
    inputs: [Input { label: "Your name" }],
  }
}

// Acts on the form that's open. If an answer is wrong, the form stays open and says why.
pub fn App.submit(edit self, now: Moment) {
  var submitted = @form.take() else panic("a form is open")
  @accept(submitted, now) catch invalid {
    submitted.error = invalid.message
    @form = submitted
  }
}

fn App.accept(edit self, submitted: Form, now: Moment) {
  inputs = submitted.inputs
  match submitted.purpose {
    :title => @revise((edit plan) => plan.title = inputs[0].name())
    :new_field(slot) => {
      @revise((edit plan) => field_forms.put_new_field(edit plan, slot, inputs))
      @cursor.field = slot.position()
    }
    :old_field(slot) => {
      @revise((edit plan) => field_forms.put_old_field(edit plan, slot, inputs))
      @cursor.old_field = slot.position()
    }
    :reading(slot) => {
      piece = piece_forms.read_reading(@review.mapping, slot.current(@field().pieces), inputs)
      @put_piece(slot, piece)
    }
    :fixed_text(slot) => @put_piece(slot, :fixed(inputs[0].text))
    :date(slot) => @put_step(slot, step_forms.read_date(inputs))
    :amount(slot) => @put_step(slot, step_forms.read_amount(inputs))
    :code(edited) => {
      var code = ""
      @revise_codes((edit lookup) => code = code_list.put_code(edit lookup, edited, inputs))
      @cursor.code = @code_rows.find_where(row => row.code == code) else panic("it's in the table")
    }
    :default => @revise_codes((edit lookup) => code_list.put_default(edit lookup, inputs))
    :approval => @request = :approve(inputs[0].name(), now)
  }
}

// Returns none if there's no such record, or it doesn't fit the old layout.
pub fn App.old_values(self) -> read List<Text>? {
  :read(record) = try @review.trial.outcomes.get(@cursor.record) else return none
  record.old_values
}

pub fn App.select_record_by(edit self, distance: Int) {
  count = @review.samples.size
  if count > 0 {
    @cursor.record = (@cursor.record + distance).floor_mod(count)
  }
}

// After the last record, it goes on from the first.
pub fn App.select_next_rejected(edit self) {
  outcomes = @review.trial.outcomes
  for distance in 1..=outcomes.size {
    at = (@cursor.record + distance) % outcomes.size
    if not outcomes[at].is_converted() {
      @cursor.record = at
      return
    }
  }
}
