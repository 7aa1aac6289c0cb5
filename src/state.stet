// The stored data, and the rules that every change to it has to follow.
import server/saved_state
import server/store
import ./notes { Note, NoteId, Revision }
import ./trails { Trail, Visit }
import ./verdicts { Verdict }

pub type State {
  notes: store.Table<NoteId, Note> = store.Table(),
  revisions: store.Table<(NoteId, Int), Revision> = store.Table(),
  trails: store.Table<Text, Trail> = store.Table(),  // by collector
}

pub State is store.Tables

pub const database = saved_state.Database<State>.new()

pub State is saved_state.Stored {
  // This runs after every change, and nothing is saved if a rule is broken.
  fn rules(before: State, after: State, edit tx: saved_state.Tx) {
    notes_are_fixed = after.notes.all_old_rows(before.notes, _ => false)
    kept_notes = tx.keeps_rule("a note stays exactly as it was written", notes_are_fixed)
    proved require kept_notes
  }
}

// ## Notes

pub fn State.publish(edit self, note: Note, verdict: Verdict) -> NoteId {
  id = NoteId(@notes.size() + 1)
  @notes.insert(id, note)
  @revisions.insert((id, 1), Revision { verdict })

  // A note that was settled by earlier visits isn't one itself, or a guess would keep itself alive.
  if verdict.reason.is_certain and verdict.reason is not :recent {
    @add_visit(note.collector, Visit {
      location: verdict.places[0].id,
      time: note.published,
      note: id,
    })
  }

  id
}

// ## Recent locations

pub fn State.trail(self, collector: Str) -> Trail { @trails.get(collector) else Trail() }

pub fn State.add_visit(edit self, collector: Str, visit: Visit) {
  var trail = @trail(collector)
  trail.add(visit)
  @trails.put(collector, trail)
}
