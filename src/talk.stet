// Handles one connection: it reads each request, and sends the reply.
import error
import json
import net
import server/listener
import ./commands
import ./gazetteer { Gazetteer }
import ./protocol { Problem, Reply }

pub const options: listener.Options = listener.Options {
  idle_timeout: 10m,
  request_read_timeout: 60s,
  shutdown_timeout: 4s,
  files_per_connection: 0,
  memory_per_connection: 4 * protocol.max_line_size,
}

pub fn handle_connection(edit connection: listener.Connection, list: Gazetteer) {
  loop {
    connection.mark_idle()  // A shutdown doesn't wait for a connection that is between requests.
    line = connection.read_line(protocol.max_line_size)
    connection.send(respond(list, line).line())
  }
}

fn respond(list: Gazetteer, line: [u8]) -> Reply {
  {
    match protocol.parse(line) {
      :find(request) => commands.find(list, request)
      :publish(request) => commands.publish(request)
    }
  } catch e {
    match e {
      json.Error(why) => :error(Problem { code: :bad_request, message: "{why}" })
      error.Error(failure) => {
        Log.line("can't save a change: {failure}")
        protocol.refuse(if failure.had_no_effect() { :try_later } else { :outcome_unknown })
      }
    }
  }
}

pub fn send_goodbye(socket: net.Conn, reason: listener.EndReason) {
  reply = match reason {
    :full => protocol.refuse(:try_later)
    :too_long => protocol.refuse(:too_long)
    :draining | :idle | :stopped(_) | :closed | :aborted => return
  }

  _ = Net.write(socket, reply.line())
}
