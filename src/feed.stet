// Sends a person's inbox down a connection that has asked to listen. A slow client only falls
// behind in its own inbox, so it holds nobody up, and nothing piles up in memory for it.
import format
import server/listener
import ./protocol { Event, Message, Reply }
import ./state { database, State }
import ./verdicts { Verdict }

const batch_size = 64 << 10

// `sent` is the seq of the last message that the client has.
pub data Feed { person: Text, sent: Int }

// Sends messages as they come, until the client sends a line.
pub fn Feed.run_until_line(edit self, edit connection: listener.Connection) -> List<u8> {
  loop {
    connection.send(@next_batch(database.state()))
    news = database.watch(state => state.inboxes.size(@person) > @sent) catch _ {
      fail listener.EndReason.aborted
    }

    connection.mark_idle()
    return connection.read_line_or(protocol.max_line_size, news.key, () => news.is_due())
      else continue
  }
}

fn Feed.next_batch(edit self, state: State) -> Text {
  var batch = ""
  while batch.size < batch_size {
    next = message(state, @person, @sent + 1) else break
    batch.add(Reply.note(next).line())
    @sent += 1
  }

  batch
}

fn message(state: State, person: Str, seq: Int) -> Message? {
  (id, number) = try state.inboxes.get(person, seq)
  note = state.note(id) else panic("a delivered note is never removed")
  revision = state.revision(id, number) else panic("a delivered revision is never removed")
  previous = state.revision(id, number - 1)?.verdict
  Message {
    seq,
    event: event_of(previous, revision.verdict),
    decision: format.Flat { value: protocol.decision(id, number, revision.verdict) },
    was: previous?.places,
    resolved_by: revision.resolved_by,
    collector: note.collector,
    published: note.published,
    written: note.written,
  }
}

fn event_of(previous: Verdict?, verdict: Verdict) -> Event {
  was = previous else return :published
  has_moved = was.reason.is_certain and was.places[0].id != verdict.places[0].id
  if has_moved { :reassigned } else { :resolved }
}
