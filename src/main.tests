// Runs the real main on a simulated network, disk and clock. This file sets up a scene, and tests
// starting, stopping and connections. scenes/ has a file for each other subject, and the clients.
import server/scenarios { checkpoint, run_command, send_sigterm, start, write_bytes }
import ./sample
import ./scenes/client { ask, follow, four_way_tie, listen, publish, resolve, send, sign_in }
import ./scenes/requests

with scenarios

const roster = """
  nora 1 nora-0123456789abcdef
  sean 1 sean-0123456789abcdef
  kate 2 kate-0123456789abcdef
  colm 2 colm-0123456789abcdef
  dara 2 dara-0123456789abcdef
  """

const empty_list = `{"counties":[],"parishes":[],"places":[]}`

// The sample list has a line for each place.
fn without_place(id: Str) -> Text {
  sample.file.utf8_lossy().lines().filter(line => not line.contains(id)).join("\n")
}

fn options(places: Str = "places.json", people: Str = "people") -> List<Text> {
  ["--listen", "127.0.0.1:8090", "--places", places, "--people", people]
}

pub fn with_server(scenario: fn()) {
  scenarios.run(
    main,
    settings: options().map(word => word[..]),
    files: [
      ("places.json", sample.file),
      ("empty.json", empty_list),
      (
        "no_fahan.json",
        sample.file.replace("fahan", "glanfahan").replace(`"Fahan", "Fán"`, `"Glen"`),
      ),
      ("no_inishargy.json", without_place("ballybeg-inishargy")),
      ("galway_and_laois.json", sample.with_galway_and_laois()),
      ("kilmores.json", sample.with_two_kilmores()),
      ("people", roster),
      ("demoted", roster.replace("kate 2", "kate 1")),
    ],
    scenario,
  )
}

// Kate follows Kerry, Colm follows Cork and Dara follows Mayo. Nora and Seán collect.
pub fn with_everyone(scenario: fn()) {
  with_server(() => {
    for name in ["nora", "sean", "kate", "colm", "dara"] { sign_in(name) }
    for (name, area) in [("kate", "kerry"), ("colm", "cork"), ("dara", "mayo")] {
      expect follow(name, area) == "ok"
    }

    scenario()
  })
}

// Starts the broker again, on the same data, with these of the files that `with_server` gives it.
pub fn restart_with(places: Str = "places.json", people: Str = "people") {
  start(options(places, people))
}

// ## Starting and stopping

test "the broker doesn't start with a list that's wrong" {
  list = `{"counties":[],"parishes":[{"id":"p","names":["P"],"county":"nowhere"}],"places":[]}`
  scenarios.run(main, autostart: false, files: [("bad.json", list), ("people", roster)], () => {
    result = run_command(options("bad.json").join(" "))
    expect result.exit_code == 2 and result.stderr.contains("no county with the id nowhere")
  })
}

test "the broker doesn't start if someone's role is unclear" {
  bad = each("nora 3 nora-0123456789abcdef\n", "{roster}\nnora 2 another-0123456789abcdef\n")
  scenarios.run(main, autostart: false, files: [("places", sample.file), ("bad", bad)], () => {
    result = run_command(options("places", "bad").join(" "))
    expect result.exit_code == 2 and result.stderr.contains("nora")
  })
}

test "a second broker doesn't start on data that's in use" {
  with_everyone(() => {
    expect run_command(options().join(" ").replace("8090", "8091")).exit_code == 3
    expect publish("nora", "A well.") == "1.1 {four_way_tie}"
  })
}

test "a shutdown doesn't wait for a listener" {
  with_everyone(() => {
    expect listen("kate").is_empty()
    since = checkpoint()
    send_sigterm()
    expect since.exit_codes() == [0] and checkpoint().at - since.at < 1000
  })
}

// ## Connections and their limits

test "nothing is done for a client that hasn't signed in" {
  with_server(() => {
    (line, code) = each(
      (requests.find("Ballybeg"), "sign_in_first"),
      (`{"op":"sign_in","token":"nora"}`, "bad_token"),
      ("HELLO", "sign_in_first"),
    )
    reply = write_bytes("stranger", "{line}\n{requests.find("Ballybeg")}\n", 1s)
    expect reply.bytes().contains(code) and not reply.bytes().contains("found")
    expect reply.is_closed()
  })
}

test "a mistaken request is refused, and the connection stays open" {
  with_server(() => {
    sign_in("nora")
    misspelled = `{"op":"publish","place":"Ballybeg","text":"","conty":"Kerry"}`
    expect send("nora", misspelled).contains("bad_request")
    expect send("nora", `{"op":"sign_in","token":"x"}`).contains("signed_in_already")
  })
}

test "a request with several mistakes is refused for the first, and uses up no note's number" {
  with_everyone(() => {
    expect publish("nora", "A well.", "...", parish: "Ventrey") == "unknown_place"
    expect publish("nora", "A well.", parish: "Ventrey", county: "Kery") == "unknown_parish"
    expect publish("nora", "A well.") == "1.1 {four_way_tie}"
    expect resolve("nora", 9, 1, "nowhere") == "researchers_only"
    expect resolve("kate", 9, 1, "nowhere") == "unknown_place"
  })
}

test "a line that's too long closes the connection" {
  with_server(() => {
    sign_in("nora")
    reply = write_bytes("nora", "x".repeat(200_000), 1s)
    expect reply.bytes().contains("too_long") and reply.is_closed()
  })
}

test "a name, an id and a ref may be as long as README.md says, and no longer" {
  with_everyone(() => {
    (request, limit, at_limit) = each(
      (requests.publish("", "#"), 200, "unknown_place"),
      (requests.check_in("#"), 64, "unknown_place"),
      (requests.publish("", "Fahan", ref: "#"), 100, "1.1 certain only ventry"),
    )
    expect ask("nora", request.replace("#", "x".repeat(limit + 1))) == "bad_request"
    expect ask("nora", request.replace("#", "x".repeat(limit))) == at_limit
  })
}
