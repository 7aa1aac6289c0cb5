// What each person has been sent. Nothing is ever removed, so someone who was away misses nothing.
import server/store
import ./notes { NoteId }

// One revision of a note, for one person.
pub type DeliveryKey = (NoteId, Int, Text)

data Delivery { seq: Int }  // its position in that person's inbox, from 1
data DeliveryIndexes { inbox: store.Index<(Text, Int)> }

DeliveryIndexes is store.Indexes<DeliveryKey, Delivery> {
  fn add_keys(edit self, key: DeliveryKey, delivery: Delivery) {
    @inbox.add_unique((key.2, delivery.seq))
  }
}

pub type Inboxes {
  deliveries: store.Table<DeliveryKey, Delivery, store.InMemory, DeliveryIndexes> = store.Table(),
  sizes: store.Table<Text, Int> = store.Table(),
}

pub Inboxes is store.Tables

pub fn Inboxes.new() -> Inboxes { Inboxes {} }

// Each person's messages are numbered from 1 up to their inbox's size, with no gap and no repeat.
pub spec fn Inboxes.is_numbered(self) -> Bool {
  (every person: Text { @size(person) >= 0 })
    and (every key: DeliveryKey {
      if @deliveries.row(key) is some(delivery) { 1 <= delivery.seq <= @size(key.2) }
    })
    and (every a: DeliveryKey, b: DeliveryKey {
      if a.2 == b.2 and @deliveries.has(a) and @deliveries.row(a) == @deliveries.row(b) { a == b }
    })
    and every person: Text, seq: Int {
      if 1 <= seq <= @size(person) { @is_filled(person, seq) }
    }
}

spec fn Inboxes.is_filled(self, person: Text, seq: Int) -> Bool {
  any key: DeliveryKey { key.2 == person and @deliveries.row(key)?.seq == seq }
}

// So a listener who reads on from 1 is never stopped by a gap, and comes to all that's been
// delivered.
pub proof fn every_message_can_be_read(inboxes: Inboxes, person: Text) {
  require inboxes.is_numbered()

  claim every seq in 1..=inboxes.size(person) { inboxes.get(person, seq) is not none }
  claim every note: NoteId, revision: Int {
    if inboxes.deliveries.row((note, revision, person)) is some(delivery) {
      1 <= delivery.seq <= inboxes.size(person)
        and inboxes.get(person, delivery.seq) == (note, revision)
    }
  }
}

// Does nothing if the person already has that revision.
pub fn Inboxes.deliver(edit self, note: NoteId, revision: Int, person: Str) {
  claim if (old self).is_numbered() { @is_numbered() }

  if @deliveries.has((note, revision, person)) { return }

  seq = @size(person) + 1
  @deliveries.insert((note, revision, person), Delivery { seq })
  @sizes.put(person, seq)
}

pub fn Inboxes.deliver_to_all(edit self, note: NoteId, revision: Int, people: [Text]) {
  claim every id: NoteId, number: Int, person: Text {
    @has(id, number, person)
      == ((old self).has(id, number, person)
        or (id == note and number == revision and people.has(person)))
  }

  claim if (old self).is_numbered() { @is_numbered() }

  for person in people { @deliver(note, revision, person) }
}

pub fn Inboxes.size(self, person: Str) -> Int { @sizes.get(person) else 0 }

// Returns the note and the revision at that position in the person's inbox.
pub fn Inboxes.get(self, person: Str, seq: Int) -> (NoteId, Int)? {
  claim if result is some((note, revision)) {
    @deliveries.row((note, revision, person))?.seq == seq
  }

  claim every key: DeliveryKey {
    if key.2 == person and @deliveries.row(key)?.seq == seq { result is not none }
  }

  ((note, revision, _), _) = try @deliveries.find(it => it.inbox, (person, seq))
  (note, revision)
}

pub fn Inboxes.has(self, note: NoteId, revision: Int, person: Str) -> Bool {
  @deliveries.has((note, revision, person))
}

pub fn Inboxes.recipients(self, note: NoteId, revision: Int) -> List<Text> {
  claim every person: Text {
    if @has(note, revision, person) { result.has(person) }
  }

  @deliveries.all().under((note, revision)).keys().map(key => key.2)
}

// ## For the store's rules

pub fn Inboxes.keeps_messages_of(self, before: Inboxes) -> Bool {
  @deliveries.all_old_rows(before.deliveries, _ => false)
}

// Returns whether everyone who has had any revision of the note has this one.
pub fn Inboxes.has_told_everyone(self, note: NoteId, revision: Int) -> Bool {
  claim result == every number: Int, person: Text {
    if @has(note, number, person) { @has(note, revision, person) }
  }

  keys = @deliveries.all().under(note).keys()
  prove every key in keys { @has(note, key.1, key.2) }
  keys.all(key => @deliveries.has((note, revision, key.2)))
}

pub fn Inboxes.all_new_deliveries(self, before: Inboxes, rule: fn(NoteId, Int) -> Bool) -> Bool {
  @deliveries.all_changes(before.deliveries, (key, _, _) => rule(key.0, key.1))
}
