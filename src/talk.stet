// Handles one connection: it reads each request, and sends the reply.
import error
import json
import net
import server/listener
import ./commands
import ./feed { Feed }
import ./gazetteer { Gazetteer }
import ./people { Person, Roster }
import ./protocol { Reply, SignIn }
import ./refusals { Refusal }
import ./state { State }

const max_sign_in_size = 1024

pub const options: listener.Options = listener.Options {
  idle_timeout: 60s,  // until the client signs in
  request_read_timeout: 60s,
  shutdown_timeout: 4s,
  files_per_connection: 0,
  memory_per_connection: 4 * protocol.max_line_size,
}

pub fn handle_connection(edit connection: listener.Connection, list: Gazetteer, roster: Roster) {
  // A note is resolved only in the name of the person who signed in here, and only if they're a
  // researcher. main.stet rules out other callers.
  claim before State.resolve(_, name, _, _, _) {
    any Roster.sign_in(_, _, _) returned person {
      person.name == name and person.role is :researcher
    }
  }

  claim before State.follow(_, name, _, _, _) {
    any Roster.sign_in(_, _, _) returned person {
      person.name == name and person.role is :researcher
    }
  }

  // Only a researcher changes what's taught.
  claim before State.teach(_, _, _) {
    any Roster.sign_in(_, _, _) returned person { person.role is :researcher }
  }

  claim before State.forget(_, _, _) {
    any Roster.sign_in(_, _, _) returned person { person.role is :researcher }
  }

  // What's published is the latest request, as the person who signed in here.
  claim before commands.publish(_, collector, request) {
    last Roster.sign_in returned person
      and person == collector
      and last protocol.parse returned :publish(sent)
      and sent == request
  }

  // So is a check-in.
  claim before commands.check_in(_, collector, request) {
    last Roster.sign_in returned person
      and person == collector
      and last protocol.parse returned :check_in(sent)
      and sent == request
  }

  connection.mark_idle()  // A shutdown doesn't wait for a connection that is between requests.
  first_line = connection.read_line(max_sign_in_size)

  // Any other first line closes the connection, since the client may be speaking another protocol.
  person = sign_in(roster, connection.socket, first_line) catch refusal {
    return connection.send(protocol.refuse(refusal).line())
  }

  connection.send(commands.welcome(person).line())
  connection.idle_timeout = forever  // TCP keepalive drops a client that has gone.
  var feed: Feed? = none
  loop {
    connection.mark_idle()
    line = if edit feed is some(listening) {
      listening.run_until_line(edit connection)
    } else {
      connection.read_line(protocol.max_line_size)
    }

    connection.send(respond(list, person, edit feed, line).line())
  }
}

fn sign_in(roster: Roster, socket: net.Conn, line: [u8]) -> Person {
  request = protocol.parse(line) catch _ { fail Refusal.sign_in_first }
  :sign_in(SignIn { token }) = request else fail Refusal.sign_in_first
  roster.sign_in(socket, token)
}

fn respond(list: Gazetteer, person: Person, edit feed: Feed?, line: [u8]) -> Reply {
  {
    match protocol.parse(line) {
      :sign_in(_) => protocol.refuse(:signed_in_already)
      :find(request) => commands.find(list, request)
      :check_in(request) => commands.check_in(list, person, request)
      :publish(request) => commands.publish(list, person, request)
      :resolve(request) => commands.resolve(list, person, request)
      :follow(request) => commands.follow(list, person, request)
      :unfollow(request) => commands.unfollow(list, person, request)
      :teach(request) => commands.teach(list, person, request)
      :forget(request) => commands.forget(list, person, request)
      :listen(request) => commands.listen(person, request, edit feed)
    }
  } catch e {
    match e {
      Refusal(refusal) => protocol.refuse(refusal)
      json.Error(why) => protocol.refuse_with(:bad_request, "{why}")
      error.Error(failure) => {
        Log.line("can't save a change: {failure}")
        protocol.refuse(if failure.had_no_effect() { :try_later } else { :outcome_unknown })
      }
    }
  }
}

pub fn send_goodbye(socket: net.Conn, reason: listener.EndReason) {
  reply = match reason {
    :full => protocol.refuse(:try_later)
    :too_long => protocol.refuse(:too_long)
    :draining | :idle | :stopped(_) | :closed | :aborted => return
  }

  _ = Net.write(socket, reply.line())
}
