// Sends a person's inbox down a connection that has asked to listen. A slow client only falls
// behind in its own inbox, so it holds nobody up, and nothing piles up in memory for it.
import server/listener
import ./protocol { Event, Message, Reply }
import ./state { database, State }
import ./verdicts { Verdict }

const batch_size = 64 << 10

// `sent` is the seq of the last message that the client has.
pub data Feed { person: Text, sent: Int }

// Sends messages as they come, until the client sends a line.
pub fn Feed.run_until_line(edit self, edit connection: listener.Connection) -> List<u8> {
  claim before listener.Connection.send(_, bytes) {
    last Feed.next_batch returned batch and bytes == batch.bytes
  }

  loop {
    connection.send(@next_batch(database.state()))
    news = database.watch(state => state.inboxes.size(@person) > @sent) catch _ {
      fail listener.EndReason.aborted
    }

    connection.mark_idle()
    return connection.read_line_or(protocol.max_line_size, news.key, () => news.is_due())
      else continue
  }
}

fn Feed.next_batch(edit self, state: State) -> Text {
  // No message is skipped, repeated or changed, and each has its note exactly as it was saved.
  claim @person == old @person and is_inbox_between(result, state, @person, old @sent, @sent)
  claim if state.inboxes.get(@person, old @sent + 1) is not none { @sent > old @sent }

  var batch = ""
  while batch.size < batch_size {
    // The batch always holds exactly the messages that have been counted as sent.
    invariant @sent >= old @sent and is_inbox_between(batch, state, @person, old @sent, @sent)

    next = message(state, @person, @sent + 1) else break
    line = Reply.note(next).line()
    prove is_line_at(line, state, @person, @sent + 1)
    batch.add(line)
    @sent += 1
  }

  batch
}

// Whether this is the message for that position in the person's inbox.
spec fn is_message_at(message: Message, state: State, person: Str, seq: Int) -> Bool {
  message.seq == seq
    and state.inboxes.get(person, seq) == (message.note, message.revision)
    and state.note(message.note) is some(note)
    and message.written == note.written
    and message.collector == note.collector
    and state.revision(message.note, message.revision) is some(revision)
    and message.places == revision.verdict.places
    and message.reason == revision.verdict.reason
    and (message.status is :doubtful)
      == (revision.verdict.reason is :tie | :conflict | :spelling | :unlisted)
    and message.resolved_by == revision.resolved_by
    and says_where_it_was(message, state)
}

// A message says where the note was, and a certain note that moves is always called reassigned.
spec fn says_where_it_was(message: Message, state: State) -> Bool {
  every number: Int {
    if number + 1 == message.revision
        and state.revision(message.note, number)?.verdict is some(was) {
      message.was == was.places
        and (message.event is :reassigned)
          == (was.reason.is_certain and message.places.first()?.id != was.places[0].id)
    }
  }
}

// Whether the bytes are the lines for the person's messages after `from` and up to `to`, in order.
spec fn is_inbox_between(bytes: [u8], state: State, person: Str, from: Int, to: Int) -> Bool {
  decreases to - from

  if to <= from { return bytes.is_empty() }

  any start in 0..bytes.size {
    is_inbox_between(bytes[..start], state, person, from, to - 1)
      and is_line_at(bytes[start..], state, person, to)
  }
}

spec fn is_line_at(line: [u8], state: State, person: Str, seq: Int) -> Bool {
  opaque
  any message: Message {
    is_message_at(message, state, person, seq) and Reply.note(message).is_written_as(line)
  }
}

fn message(state: State, person: Str, seq: Int) -> Message? {
  claim (result is none) == (state.inboxes.get(person, seq) is none)
  claim if result is some(found) { is_message_at(found, state, person, seq) }

  (id, number) = try state.inboxes.get(person, seq)
  note = state.note(id) else panic("a delivered note is never removed")
  revision = state.revision(id, number) else panic("a delivered revision is never removed")
  previous = state.revision(id, number - 1)?.verdict
  decision = protocol.decision(id, number, revision.verdict)
  Message {
    seq,
    event: event_of(previous, revision.verdict),
    note: decision.note,
    revision: decision.revision,
    status: decision.status,
    reason: decision.reason,
    places: decision.places,
    was: previous?.places,
    resolved_by: revision.resolved_by,
    collector: note.collector,
    published: note.published,
    written: note.written,
  }
}

fn event_of(previous: Verdict?, verdict: Verdict) -> Event {
  was = previous else return :published
  has_moved = was.reason.is_certain and was.places[0].id != verdict.places[0].id
  if has_moved { :reassigned } else { :resolved }
}
