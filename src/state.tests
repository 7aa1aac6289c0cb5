// These tests break each rule in `State.rules` on purpose, which the commands never do.
import ./notes { Written }
import ./sample

const first = NoteId(1)

fn verdict_for(id: Id, reason: verdicts.Reason) -> Verdict {
  list = sample.places()
  Verdict { reason, places: [list.place(id) else panic("it's in the sample")] }
}

// Kate has been sent Nora's note, and has resolved it.
fn state_with_note() -> State {
  var state = State {}
  state.follow("kate", "kerry")
  written = Written { place: "Fán", text: "" }
  verdict = verdict_for("fahan", :only)
  _ = state.publish(Note { collector: "nora", published: Moment.epoch(), written }, verdict)
  _ = state.resolve("kate", first, 1, verdict.places[0])
  state
}

fn is_allowed(make_edit: fn(edit State)) -> Bool {
  before = state_with_note()
  var after = copy before, tx = saved_state.fake_tx("", Moment.epoch())
  make_edit(edit after)
  saved_state.run_rules(before, after, edit tx)
  tx.broken_rule is none
}

test "a note's spelling can't be corrected" {
  expect not is_allowed(
    state => _ = state.notes.update(first, note => note.written.place = "Fahan")
  )
}

test "a revision has to reach everyone who had the note" {
  moved = Revision { verdict: verdict_for("springfield", :researcher), resolved_by: "kate" }
  expect is_allowed(state => state.add_revision(first, 3, moved, ["nora", "kate"]))
  expect not is_allowed(state => state.add_revision(first, 3, moved, ["nora"]))
}

test "the broker can't change its mind, or rewrite a decision" {
  guess = Revision { verdict: verdict_for("springfield", :recent) }
  expect not is_allowed(state => state.add_revision(first, 3, guess, ["nora", "kate"]))
  expect not is_allowed(state => state.revisions.put((first, 1), guess))
}

test "a replaced decision can't be delivered" {
  expect is_allowed(state => state.inboxes.deliver(first, 2, "colm"))
  expect not is_allowed(state => state.inboxes.deliver(first, 1, "colm"))
}

test "a note has 1,000 revisions at most" {
  var state = state_with_note()
  place = verdict_for("fahan", :only).places[0]
  for seen in 2..1_000 { _ = state.resolve("kate", first, seen, place) }
  expect state.resolve("kate", first, 1_000, place) fails Refusal.over_quota
}
