// What each person has been sent. Nothing is ever removed, so someone who was away misses nothing.
import server/store
import ./notes { NoteId }

// One revision of a note, for one person.
pub type DeliveryKey = (NoteId, Int, Text)

data Delivery { seq: Int }  // its position in that person's inbox, from 1
data DeliveryIndexes { inbox: store.Index<(Text, Int)> }

DeliveryIndexes is store.Indexes<DeliveryKey, Delivery> {
  fn add_keys(edit self, key: DeliveryKey, delivery: Delivery) {
    @inbox.add_unique((key.2, delivery.seq))
  }
}

pub type Inboxes {
  deliveries: store.Table<DeliveryKey, Delivery, store.InMemory, DeliveryIndexes> = store.Table(),
  sizes: store.Table<Text, Int> = store.Table(),
}

pub Inboxes is store.Tables

pub fn Inboxes.new() -> Inboxes { Inboxes {} }

// Does nothing if the person already has that revision.
pub fn Inboxes.deliver(edit self, note: NoteId, revision: Int, person: Str) {
  if @deliveries.has((note, revision, person)) { return }

  seq = @size(person) + 1
  @deliveries.insert((note, revision, person), Delivery { seq })
  @sizes.put(person, seq)
}

pub fn Inboxes.size(self, person: Str) -> Int { @sizes.get(person) else 0 }

// Returns the note and the revision at that position in the person's inbox.
pub fn Inboxes.get(self, person: Str, seq: Int) -> (NoteId, Int)? {
  ((note, revision, _), _) = try @deliveries.find(it => it.inbox, (person, seq))
  (note, revision)
}
