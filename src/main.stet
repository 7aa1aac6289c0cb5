// A broker that works out which of many same-named places a field note concerns, and sends it to
// the researchers for that area. README.md describes the protocol.
import cli
import net
import settings
import system
import tasks
import server/config
import server/listener
import server/saved_state
import ./commands
import ./gazetteer { Gazetteer, Listing }
import ./people { Roster }
import ./state { database, State }
import ./talk

// The claims on the functions after `except` say who may publish, check in, resolve, teach or
// forget, and what's saved. A new caller would escape those claims.
claim never uses State.resolve except [talk.handle_connection]
claim never uses State.teach except [talk.handle_connection]
claim never uses State.forget except [talk.handle_connection]
claim never uses State.publish except [commands.publish]
claim never uses commands.publish except [talk.handle_connection]
claim never uses State.check_in except [commands.check_in]
claim never uses commands.check_in except [talk.handle_connection]
claim never uses State.add_revision except [State.publish, State.resolve]

data Options is cli.Cli {
  listen: net.Address,  // where clients connect
  places: cli.File,     // the list of counties, parishes and places, in JSON
  people: cli.File,     // each person's name, role and token
  data: cli.File?,      // the folder that holds the notes (data by default)
}

fn read_places(file: Path) -> Gazetteer {
  listing = settings.json_file<Listing>(file)
  Gazetteer(listing) catch e {
    fail config.exit_error(2, "the list of places is wrong: {e}")
  }
}

fn serve(address: net.Address, list: Gazetteer, roster: Roster) {
  has_listened = listener.serve(
    address.host,
    address.port,
    talk.options,
    port => Console.line("listening on {address.line_with_port(port)}"),
    connection => talk.handle_connection(edit connection, list, roster),
    talk.send_goodbye,
  )
  if not has_listened { tasks.quit(1) }
}

// The exit code is 2 for a bad setting, 3 if the data is in use, 4 if it's damaged, and 1 for any
// other failure.
fn main() {
  system.private_file_modes()  // so that this machine's other users can't read the notes
  options = cli.read<Options>("ballybeg")
  list = read_places(options.places.path())
  roster = people.read_roster(options.people.path())
  data: Path = options.data?.path() else "data"
  with saved_state.Store = database.open_in(data) {
    database.upkeep().run(() => serve(options.listen, list, roster))
  }
}
