// The stored data, and the rules that every change to it has to follow.
import server/saved_state
import server/store
import ./notes { Note, NoteId }

pub type State { notes: store.Table<NoteId, Note> = store.Table() }

pub State is store.Tables

pub const database = saved_state.Database<State>.new()

pub State is saved_state.Stored {
  // This runs after every change, and nothing is saved if a rule is broken.
  fn rules(before: State, after: State, edit tx: saved_state.Tx) {
    notes_are_fixed = after.notes.all_old_rows(before.notes, _ => false)
    kept_notes = tx.keeps_rule("a note stays exactly as it was written", notes_are_fixed)
    proved require kept_notes
  }
}

pub fn State.add_note(edit self, take note: Note) -> NoteId {
  id = NoteId(@notes.size() + 1)
  @notes.insert(id, note)
  id
}
