// The stored data, and the rules that every change to it has to follow.
import server/saved_state
import server/store
import ./inboxes { Inboxes }
import ./notes { Note, NoteId, Revision }
import ./places { Id }
import ./trails { Trail, Visit }
import ./verdicts { Verdict }

// An area, and a researcher who follows it.
type FollowKey = (Id, Text)

data Follow {}
data FollowIndexes { researcher: store.Index<Text> }

FollowIndexes is store.Indexes<FollowKey, Follow> {
  fn add_keys(edit self, key: FollowKey, _follow: Follow) { @researcher.add(key.1) }
}

pub type State {
  notes: store.Table<NoteId, Note> = store.Table(),
  revisions: store.Table<(NoteId, Int), Revision> = store.Table(),
  trails: store.Table<Text, Trail> = store.Table(),  // by collector
  follows: store.Table<FollowKey, Follow, store.InMemory, FollowIndexes> = store.Table(),
  pub readonly inboxes: Inboxes = Inboxes(),
}

pub State is store.Tables

pub const database = saved_state.Database<State>.new()

pub State is saved_state.Stored {
  // This runs after every change, and nothing is saved if a rule is broken.
  fn rules(before: State, after: State, edit tx: saved_state.Tx) {
    notes_are_fixed = after.notes.all_old_rows(before.notes, _ => false)
    kept_notes = tx.keeps_rule("a note stays exactly as it was written", notes_are_fixed)
    proved require kept_notes
  }
}

// ## Notes

pub fn State.note(self, id: NoteId) -> Note? { @notes.get(id) }

pub fn State.revision(self, id: NoteId, number: Int) -> Revision? { @revisions.get((id, number)) }

pub fn State.publish(edit self, note: Note, verdict: Verdict) -> NoteId {
  id = NoteId(@notes.size() + 1)
  @notes.insert(id, note)
  @add_revision(id, 1, Revision { verdict }, [note.collector])

  // A note that was settled by earlier visits isn't one itself, or a guess would keep itself alive.
  if verdict.reason.is_certain and verdict.reason is not :recent {
    @add_visit(note.collector, Visit {
      location: verdict.places[0].id,
      time: note.published,
      note: id,
    })
  }

  id
}

// Saves a revision, and delivers it to `also_to` and to the researchers for its areas.
fn State.add_revision(edit self, id: NoteId, number: Int, revision: Revision, also_to: [Text]) {
  @revisions.insert((id, number), revision)
  for person in also_to { @inboxes.deliver(id, number, person) }
  for area in Set.of(revision.verdict.areas()) {
    for (_, researcher) in @follows.all().under(area).keys() {
      @inboxes.deliver(id, number, researcher)
    }
  }
}

// ## Following

pub fn State.follow(edit self, researcher: Str, area: Id) {
  @follows.put((area, researcher), Follow {})
}

pub fn State.unfollow(edit self, researcher: Str, area: Id) { @follows.remove((area, researcher)) }

pub fn State.areas_followed(self, researcher: Str) -> List<Id> {
  @follows.all_with_key(it => it.researcher, researcher).keys().map(key => key.0)
}

// ## Recent locations

pub fn State.trail(self, collector: Str) -> Trail { @trails.get(collector) else Trail() }

pub fn State.add_visit(edit self, collector: Str, visit: Visit) {
  var trail = @trail(collector)
  trail.add(visit)
  @trails.put(collector, trail)
}
