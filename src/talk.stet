// Handles one connection: it reads each request, and sends the reply.
import error
import net
import server/listener
import ./commands
import ./gazetteer { Gazetteer }
import ./protocol { Refusal, Reply }

pub const options: listener.Options = listener.Options {
  idle_timeout: 10m,
  request_read_timeout: 60s,
  shutdown_timeout: 4s,
  files_per_connection: 0,
  memory_per_connection: 4 * protocol.max_line_size,
}

pub fn handle_connection(edit connection: listener.Connection, list: Gazetteer) {
  loop {
    connection.mark_idle()  // A shutdown doesn't wait for a connection that is between requests.
    line = connection.read_line(protocol.max_line_size)
    connection.send(respond(list, line).line())
  }
}

fn respond(list: Gazetteer, line: [u8]) -> Reply {
  {
    match protocol.parse(line) {
      :find(request) => commands.find(list, request)
      :publish(request) => commands.publish(request)
    }
  } catch e {
    match e {
      Refusal(refusal) => :error(refusal)
      error.Error(failure) => :error(refusal_for(failure))
    }
  }
}

fn refusal_for(failure: error.Error) -> Refusal {
  Log.line("can't save a change: {failure}")
  if failure.had_no_effect() {
    Refusal { code: :try_later, message: "the broker can't save that now" }
  } else {
    Refusal { code: :outcome_unknown, message: "that may not have been saved, so send it again" }
  }
}

pub fn send_goodbye(socket: net.Conn, reason: listener.EndReason) {
  refusal = match reason {
    :full => Refusal { code: :try_later, message: "the broker has too many connections" }
    :too_long => Refusal { code: :too_long, message: "that line is too long" }
    :draining | :idle | :stopped(_) | :closed | :aborted => return
  }

  _ = Net.write(socket, Reply.error(refusal).line())
}
