// Presses whatever keys the screen listens for, and checks the rules after each.
import ../keys
import ../mapping { NewField }
import ../records { Outcome }
import ../review { Review }
import ../starters { Starter }
import ./driver { Driver, open }
import /test/keystrokes { erase, escape, home, region_in_key, right }

// Works from the cells alone, and uses none of the code that finds or counts problems.
fn check_rules(review: Review) {
  var rejected = 0, shortened = 0
  for at, outcome in review.trial.outcomes {
    if check_record(review, at, outcome) { rejected += 1 }
    :read(record) = outcome else continue
    shortened += record.cells.count(cell => cell is :filled(value) and value.losses.has(:shortened))
  }

  changes = review.samples.filter_map(
    line => records.read_at_usual_positions(review.mapping, line).key_change
  )
  has_collision = changes.any(mine => changes.any(theirs => {
    mine.old_key != theirs.old_key and keys.as_seen(mine.new_key) == keys.as_seen(theirs.new_key)
  }))

  counts = review.counts()
  expect (counts.converted, counts.rejected) == (review.samples.size - rejected, rejected)
  expect counts.shortened == shortened and (counts.colliding >= 2) == has_collision
  expect not (has_collision and review.approval is not none)
}

// Checks that all that befell a record is in an example. Returns whether it was rejected.
fn check_record(review: Review, at: Size, outcome: Outcome) -> Bool {
  listed = review.problems
    .filter(problem => problem.examples.any(each => each.records.has(at)))
    .map(problem => (problem.subject, problem.kind))
  :read(record) = outcome else {
    expect listed.filter(each => each != (:key, :collision)) == [(:record, :unreadable)]
    return true
  }

  for index, field in review.mapping.new_fields {
    match record.cells[index] {
      :refused(refused) => expect listed.has((:new_field(field.name), :refused(refused.reason)))
      :filled(value) => for loss in value.losses {
        expect listed.has((:new_field(field.name), :lost(loss)))
        expect loss is not :defaulted or has_default(field)
      }
    }
  }

  record.cells.any(cell => cell is :refused(_))
}

// Typing reaches what single keys seldom do: a form that's filled in, and an approval.
table Phrase   | keys: Text {
  number       | erase + "3\t"
  pattern      | erase + "DDMMYYYY\t"
  next_choice  | right
  enter        | "\r"
  escape       | escape
  approve      | "aSalma\r"
  widen_key    | "1{home}e\t\t{erase}8\r"
  add_region   | "1" + home + region_in_key
  new_table    | "1{home}\rnr"
  default_form | "f"
  add_part     | "1pn{right}\t2\t2\r"
  add_text     | "1pt-\r"
  piece_table  | "1p\rnr"
  hide         | "2h"
}

fn has_default(field: NewField) -> Bool {
  var chain = copy field.chain
  for piece in field.pieces {
    if piece is :reads(reading) { chain.extend(reading.chain) }
  }

  chain.any(step => step is :replace(lookup) and lookup.default is not none)
}

fn Driver.is_choosing_default(self) -> Bool {
  @state.form is some(form) and form.purpose is :default and form.inputs[0].chosen == 1
}

// A phrase can move a choice and accept it, if a form happens to be open. Returns whether it chose
// a default in that way.
fn Driver.type_phrase(edit self, phrase: Phrase) -> Bool {
  if @state.form is not none and phrase.keys.strip_suffix("\r") is some(before_enter) {
    _ = @press(before_enter)
    @session.send_keys("\r")
    return @is_choosing_default()
  }

  @session.send_keys(phrase.keys)
  false
}

type Action = listened_for(u8) | typed(Phrase)

test "the rules hold whatever is pressed, and undo leads back to the start" (
  starter: Starter,
  actions: List<Action>,
) {
  set_time_limit(120s)
  var user = open(starter)
  first = copy user.state.review.mapping
  _ = user.press()
  var may_have_chosen = false
  for action in actions.first_items(40) {
    if user.is_choosing_default() { may_have_chosen = true }
    match action {
      :typed(phrase) => if user.type_phrase(phrase) { may_have_chosen = true }
      :listened_for(choice) => {
        events = user.session.active_events().filter(event => event is not :key(:char('q'), _))
        user.session.send_event(events[choice % events.size])
      }
    }

    _ = user.press()
    check_rules(user.state.review)
    expect may_have_chosen or not user.state.review.mapping.new_fields.any(has_default)
    expect user.state.review.mapping.stray_part() is none
  }

  while not user.state.earlier.is_empty() { user.state.undo() }
  expect user.state.review.mapping == first and user.state.review.hidings.is_empty()
}

test "a phrase that's typed into the form for defaults can choose one" {
  var user = open(:products)
  _ = user.press(Phrase.new_table.keys + Phrase.default_form.keys)
  phrase: Phrase = each(:add_part, :add_text)
  has_chosen = user.type_phrase(phrase)
  _ = user.press()
  expect has_chosen == (phrase is :add_part)
  expect user.state.review.mapping.new_fields.any(has_default) == has_chosen
}
