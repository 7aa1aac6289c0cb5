// What a scene's clients can do. A request returns its reply's `summary`, unless it says otherwise.
import json
import server/scenarios { move_clock, write_bytes }
import ./requests

// ## Lines

// Sends a line on the named connection, which stays open, and returns all that comes back.
pub fn send(connection: Str, line: Str) -> Text {
  write_bytes(connection, "{line}\n", 10s).bytes().utf8_lossy().trim_end()
}

pub fn ask(connection: Str, line: Str) -> Text { summary(send(connection, line)) }

// Sends the lines in one write, and has the broker accept them all at the same time by its clock,
// which stands still through a short step back.
pub fn send_together(connection: Str, lines: [Text]) {
  move_clock(-50s)
  var replies = send(connection, lines.join("\n"))
  replies.add("\n" + write_bytes(connection, "", 1s).bytes().utf8_lossy())
  expect replies.count(`"type":"ok"`) + replies.count(`"type":"decided"`) == lines.size
}

// Shortens a line to "ok", to its error code, or to its note and revision, status, reason and
// parishes.
pub fn summary(line: Str) -> Text {
  if line.is_empty() { return "no reply" }
  if line == `{"type":"ok"}` { return "ok" }
  reply = json.parse(line)
  if reply.at("code").opt_text() is some(code) { return code }

  parishes = reply.at("places").items().map(place => place.at("parish").at("id").text()).join(" ")
  version = "{reply.at("note").int()}.{reply.at("revision").int()}"
  "{version} {reply.at("status").text()} {reply.at("reason").text()} {parishes}"
}

// How the summary ends for a note about Ballybeg with nothing to go on.
pub const four_way_tie = "doubtful tie buttevant inishargy killarney ventry"

pub fn summaries(lines: [Text]) -> List<Text> { lines.map(line => summary(line)) }

// Returns the JSON of a message's note.
pub fn written(line: Str) -> Text { json.parse(line).at("written").json() }

// A change that was saved is never said to have been refused.
pub fn is_unsure(reply: Str) -> Bool { reply is "outcome_unknown" | "no reply" }

// ## Requests

// Signs in on a new connection. Its name is the person's, or for a later one, such as "nora/2".
pub fn sign_in(connection: Str) {
  (name, _) = connection.cut('/')
  expect send(connection, requests.sign_in(name)).contains("signed_in")
}

// Returns the ids in each of the reply's lists of places.
pub fn find(connection: Str, name: Str) -> List<Text> {
  line = send(connection, requests.find(name))
  ["places", "near", "taught"].map(
    list => json.parse(line).at(list).items().map(place => place.at("id").text()).join(" ")
  )
}

pub fn check_in(connection: Str, at: Str, on_site: Bool? = none) -> Text {
  ask(connection, requests.check_in(at, on_site))
}

pub fn go_on_site(connection: Str, place: Str) {
  expect check_in(connection, place, on_site: true) == "ok"
}

pub fn publish(
  connection: Str,
  text: Str,
  place: Str = "Ballybeg",
  parish: Str? = none,
  county: Str? = none,
  ref: Str? = none,
) -> Text {
  ask(connection, requests.publish(text, place, parish, county, ref))
}

pub fn follow(connection: Str, area: Str) -> Text { ask(connection, requests.follow(area)) }
pub fn unfollow(connection: Str, area: Str) -> Text { ask(connection, requests.unfollow(area)) }

pub fn resolve(connection: Str, note: Int, revision: Int, place: Str) -> Text {
  ask(connection, requests.resolve(note, revision, place))
}

// `op` is "teach" or "forget".
pub fn instruct(connection: Str, op: Str, name: Str, place: Str) -> Text {
  ask(connection, requests.instruct(op, name, place))
}

// Starts listening, and returns the whole lines of the messages that were waiting.
pub fn listen(connection: Str, after: Int = 0) -> List<Text> {
  reply = send(connection, requests.listen(after))
  lines = reply.lines()
  expect summary(lines[0]) == "ok"
  lines[1..].map(line => "{line}")
}

// Returns the summaries of the messages that have come to a connection that's listening.
pub fn news(connection: Str) -> List<Text> {
  write_bytes(connection, "", 1s).bytes().utf8_lossy().lines().map(line => summary(line))
}
