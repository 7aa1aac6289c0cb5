// The stored data, and the rules that every change to it has to follow.
import server/saved_state
import server/store
import ./inboxes { Inboxes }
import ./notes { Note, NoteId, Ref, Revision, Written }
import ./places { Id, Name, Place }
import ./refusals { Refusal }
import ./spelling
import ./trails { Site, Trail, Visit }
import ./verdicts { Verdict }

// These quotas are this broker's choices.
const max_notes_per_collector = 100_000
const max_revisions = 1_000

data NoteIndexes { collector: store.Index<Text>, ref: store.Index<(Text, Text)> }

NoteIndexes is store.Indexes<NoteId, Note> {
  fn add_keys(edit self, _id: NoteId, note: Note) {
    @collector.add(note.collector)
    if note.ref is some(ref) { @ref.add_unique((note.collector, ref)) }
  }
}

// A note, and the revision's number.
type RevisionKey = (NoteId, Int)

data RevisionIndexes { area: store.Index<(Id, Int)> }

RevisionIndexes is store.Indexes<RevisionKey, Revision> {
  fn add_keys(edit self, _key: RevisionKey, revision: Revision) {
    for area in Set.of(revision.verdict.areas()) { @area.add((area, revision.serial)) }
  }
}

// An area, and a researcher who follows it.
type FollowKey = (Id, Text)

data Follow {}
data FollowIndexes { researcher: store.Index<Text> }

FollowIndexes is store.Indexes<FollowKey, Follow> {
  fn add_keys(edit self, key: FollowKey, _follow: Follow) { @researcher.add(key.1) }
}

// A name as a researcher wrote it, and the place that they taught it for. Its keys are only in the
// index, so the rules for comparing names can change.
type TeachingKey = (Name, Id)

data Teaching {}
data TeachingIndexes { key: store.Index<Text> }

TeachingIndexes is store.Indexes<TeachingKey, Teaching> {
  fn add_keys(edit self, taught: TeachingKey, _teaching: Teaching) {
    for key in spelling.keys_of(spelling.name_words(taught.0)) { @key.add(key) }
  }
}

pub type State {
  notes: store.Table<NoteId, Note, store.InMemory, NoteIndexes> = store.Table(),
  revisions: store.Table<RevisionKey, Revision, store.InMemory, RevisionIndexes> = store.Table(),
  trails: store.Table<Text, Trail> = store.Table(),  // by collector
  sites: store.Table<Text, Site> = store.Table(),    // by collector
  follows: store.Table<FollowKey, Follow, store.InMemory, FollowIndexes> = store.Table(),
  teachings: store.Table<TeachingKey, Teaching, store.InMemory, TeachingIndexes> = store.Table(),
  pub readonly inboxes: Inboxes = Inboxes(),
}

pub State is store.Tables

pub const database = saved_state.Database<State>.new()

pub State is saved_state.Stored {
  // This runs after every change, and nothing is saved if a rule is broken.
  fn rules(before: State, after: State, edit tx: saved_state.Tx) {
    notes_are_fixed = after.notes.all_old_rows(before.notes, _ => false)
    kept_notes = tx.keeps_rule("a note stays exactly as it was written", notes_are_fixed)
    proved require kept_notes

    history_is_fixed = after.revisions.all_old_rows(before.revisions, _ => false)
      and after.inboxes.keeps_messages_of(before.inboxes)
    kept_history =
      tx.keeps_rule("a decision or a message is never changed or removed", history_is_fixed)
    proved require kept_history

    by_researcher = after.revisions.all_changes(before.revisions, (key, _, revision) => {
      key.1 == 1
        or (revision?.verdict.reason == :researcher
          and revision?.resolved_by is some(name)
          and before.inboxes.has(key.0, key.1 - 1, name))
    })

    kept_by_researcher =
      tx.keeps_rule("only a researcher's resolution replaces a decision", by_researcher)
    proved require kept_by_researcher

    // This takes two rules, since it can be broken by a revision or by a delivery.
    all_are_told = after.revisions.all_changes(before.revisions, (key, _, _) => {
      after.inboxes.has_told_everyone(key.0, key.1)
    })

    tx.guard_rule("everyone who received a note is told of its next revision", all_are_told)

    none_is_stale =
      after.inboxes.all_new_deliveries(before.inboxes, (id, number) => after.is_latest(id, number))
    tx.guard_rule("nobody is sent a decision that has been replaced", none_is_stale)

    // Those two depend on what earlier changes saved. The tests that break them skip the proof.
    if not tx.skips_proof {
      proved require if before.is_valid() { after.is_valid() }
      proved require if before.is_valid() { all_are_told }
      proved require if before.is_valid() { none_is_stale }
    }
  }
}

spec fn State.is_valid(self) -> Bool {
  @has_whole_histories() and @has_told_of_every_revision() and @inboxes.is_numbered()
}

// Each revision belongs to a note, and a note's revisions are numbered from 1 with no gap.
spec fn State.has_whole_histories(self) -> Bool {
  every id: NoteId, number: Int {
    if @revisions.has((id, number)) {
      @notes.has(id)
        and number >= 1
        and every earlier in 1..number { @revisions.has((id, earlier)) }
    }
  }
}

// Anyone who has been sent a revision of a note has been sent each later one.
spec fn State.has_told_of_every_revision(self) -> Bool {
  every id: NoteId, number: Int, person: Text {
    if @inboxes.has(id, number, person) {
      @revisions.has((id, number)) and every later: Int {
        if later > number and @revisions.has((id, later)) { @inboxes.has(id, later, person) }
      }
    }
  }
}

pub proof fn new_state_is_valid() { claim State {}.is_valid() }

// ## Notes

pub fn State.note(self, id: NoteId) -> Note? { @notes.get(id) }

pub fn State.revision(self, id: NoteId, number: Int) -> Revision? { @revisions.get((id, number)) }

pub fn State.revision_count(self, id: NoteId) -> Int { @revisions.count_under(id) }

fn State.is_latest(self, id: NoteId, number: Int) -> Bool {
  @revisions.has((id, number)) and not @revisions.has((id, number + 1))
}

// Returns the note's id, if the collector has already published it under this ref.
pub fn State.find_repeat(self, collector: Str, ref: Ref?, written: Written) -> NoteId? {
  (id, note) = try @notes.find(it => it.ref, (collector, try ref))
  if note.written != written { fail Refusal.ref_reused }
  id
}

pub fn State.publish(
  edit self,
  collector: Str,
  written: Written,
  ref: Ref?,
  verdict: Verdict,
  now: Moment,
) -> NoteId {
  claim if succeeds {
    @notes.row(result) is some(saved)
      and saved == Note { collector, published: now, written, ref, turn: saved.turn }
  }

  claim identical(@sites, old @sites)

  // The verdict is saved as it is, and reaches the collector and everyone who follows its areas.
  claim if succeeds {
    @revisions.row((result, 1))?.verdict == verdict
      and @inboxes.has(result, 1, collector)
      and @has_told_followers(result, 1, verdict)
  }

  if @notes.count_by(it => it.collector, collector) >= max_notes_per_collector {
    fail Refusal.over_quota
  }

  id = NoteId(@notes.size() + 1)
  var trail = @trail(collector)
  turn = trail.take_turn()
  @notes.insert(id, Note { collector, published: now, written, ref, turn })
  @add_revision(id, 1, verdict, none, also_to: [collector])

  // A note that was settled by earlier visits isn't one itself, or a guess would keep itself alive.
  // Nor is one that was settled by the site, whose check-in already counts.
  if verdict.reason.is_certain and verdict.reason is not :recent | :on_site {
    trail.add(Visit { location: verdict.places[0].id, time: now, note: id, turn })
  }

  @trails.put(collector, trail)
  id
}

// `seen` is the revision that the researcher means to replace, so that of two who resolve a note at
// once, the second can't overrule the first without knowing.
pub fn State.resolve(edit self, researcher: Str, id: NoteId, seen: Int, place: Place) {
  // It's accepted just when they've received the note's latest revision, and there's room for more.
  claim succeeds
    == (seen < 1_000
      and (old @inboxes).has(id, seen, researcher)
      and (old @revisions).has((id, seen))
      and not (old @revisions).has((id, seen + 1)))

  // Everyone who had the revision that's replaced gets the new one.
  claim if succeeds {
    every person: Text {
      if (old @inboxes).has(id, seen, person) { @inboxes.has(id, seen + 1, person) }
    }
  }

  // It's settled at that place alone, and reaches everyone who follows the place's areas.
  claim if succeeds {
    @revisions.row((id, seen + 1)) is some(revision)
      and revision.verdict.places == [place]
      and revision.resolved_by == researcher
      and @has_told_followers(id, seen + 1, revision.verdict)
  }

  claim identical(@sites, old @sites)

  if not @inboxes.has(id, seen, researcher) { fail Refusal.not_received }
  if seen >= max_revisions { fail Refusal.over_quota }
  if not @is_latest(id, seen) { fail Refusal.out_of_date }

  verdict = Verdict { reason: :researcher, places: [place] }
  @add_revision(id, seen + 1, verdict, researcher, also_to: @inboxes.recipients(id, seen))

  note = @notes.get(id) else panic("a delivered note is never removed")
  var trail = @trail(note.collector)
  trail.add(Visit { location: place.id, time: note.published, note: id, turn: note.turn })
  @trails.put(note.collector, trail)
}

// Saves a revision, and delivers it to `also_to` and to the researchers for its areas.
fn State.add_revision(
  edit self,
  id: NoteId,
  number: Int,
  verdict: Verdict,
  resolved_by: Text?,
  also_to: [Text],
) {
  claim every person in also_to { @inboxes.has(id, number, person) }

  // A note reaches everyone who follows the parish or the county of any of its candidates, or an
  // area that a conflict names. Nobody stops following on the way.
  claim @has_told_followers(id, number, verdict) and identical(@follows, old @follows)

  people = also_to + @followers(verdict.areas())
  @revisions.insert((id, number), Revision { serial: @revisions.size() + 1, verdict, resolved_by })
  @inboxes.deliver_to_all(id, number, people)
}

// ## Following

spec fn State.has_told_followers(self, id: NoteId, number: Int, verdict: Verdict) -> Bool {
  every area: Id, researcher: Text {
    if verdict.is_for(area) and @follows.has((area, researcher)) {
      @inboxes.has(id, number, researcher)
    }
  }
}

// Someone who follows several of the areas is listed several times.
fn State.followers(self, areas: [Id]) -> List<Text> {
  claim every area in areas {
    every researcher: Text {
      if @follows.has((area, researcher)) { result.has(researcher) }
    }
  }

  areas.flat_map(area => @followers_of(area))
}

fn State.followers_of(self, area: Id) -> List<Text> {
  claim every researcher: Text {
    if @follows.has((area, researcher)) { result.has(researcher) }
  }

  @follows.all().under(area).keys().map(key => key.1)
}

// Takes one step toward following an area, by delivering the notes that are already there. It looks
// at up to `batch_size` revisions after the serial `after`, and returns where to go on from, or
// none once it's done. Only the last step saves the follow, so one that's cut off can't pass for
// whole.
pub fn State.follow(
  edit self,
  researcher: Str,
  area: Id,
  after: Int = 0,
  batch_size: Int = 500,
) -> Int? {
  require batch_size >= 1

  claim identical(@sites, old @sites)

  batch =
    @revisions.all_by(it => it.area).under(area).after((area, after)).limit(batch_size).to_list()
  for ((id, number), _) in batch {
    if @is_latest(id, number) { @inboxes.deliver(id, number, researcher) }
  }

  if batch.size == batch_size { return batch[batch_size - 1].1.serial }
  @follows.put((area, researcher), Follow {})
  none
}

pub fn State.unfollow(edit self, researcher: Str, area: Id) {
  claim identical(@sites, old @sites)

  @follows.remove((area, researcher))
}

pub fn State.areas_followed(self, researcher: Str) -> List<Id> {
  @follows.all_with_key(it => it.researcher, researcher).keys().map(key => key.0)
}

// ## Taught spellings

// Returns the ids that have been taught for a name. Some may be repeated, or have left the list.
pub fn State.taught(self, name: Str) -> List<Id> { @teachings_of(name).map(taught => taught.1) }

fn State.teachings_of(self, name: Str) -> List<TeachingKey> {
  @teachings.all_with_key(it => it.key, spelling.key(name)).keys()
}

pub fn State.teach(edit self, name: Name, place: Id) {
  claim identical(@sites, old @sites)

  @teachings.put((name, place), Teaching {})
}

// The name may have been taught more than once, and typed differently each time.
pub fn State.forget(edit self, name: Str, place: Id) {
  claim identical(@sites, old @sites)

  for taught in @teachings_of(name) {
    if taught.1 == place { @teachings.remove(taught) }
  }
}

// ## Sites and recent locations

// Returns the place where the collector is on site, which may have left the list.
pub fn State.site(self, collector: Str, now: Moment) -> Id? {
  (try @sites.get(collector)).place_at(now)
}

// This is the only change that touches a site, and each of the others claims as much.
pub fn State.check_in(edit self, collector: Str, at: Id, on_site: Bool, now: Moment) {
  // It replaces this collector's site, for six hours, and nobody else's.
  claim every later: Moment {
    @site(collector, later) == if on_site and later - now < 6h { at } else { none }
  }

  claim every other: Text {
    if other != collector { @sites.row(other) == (old @sites).row(other) }
  }

  var trail = @trail(collector)
  turn = trail.take_turn()
  trail.add(Visit { location: at, time: now, turn })
  @trails.put(collector, trail)
  if on_site {
    @sites.put(collector, Site { place: at, since: now })
  } else {
    @sites.remove(collector)
  }
}

pub fn State.trail(self, collector: Str) -> Trail { @trails.get(collector) else Trail() }
