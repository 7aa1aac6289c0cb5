// These tests run the real main on a simulated network, disk and clock.
import json
import server/scenarios { power_loss, run_command, start, write_bytes }
import ./sample

with scenarios

const roster = """
  nora 1 nora-0123456789abcdef
  sean 1 sean-0123456789abcdef
  kate 2 kate-0123456789abcdef
  colm 2 colm-0123456789abcdef
  dara 2 dara-0123456789abcdef
  """

fn with_server(scenario: fn()) {
  scenarios.run(
    main,
    settings: ["--listen", "127.0.0.1:8090", "--places", "places.json", "--people", "people"],
    files: [("places.json", sample.file), ("people", roster)],
    scenario,
  )
}

// Sends a line on the named connection, which stays open, and returns what comes back.
fn send(connection: Str, line: Str) -> Text {
  write_bytes(connection, "{line}\n", 10s).bytes().utf8_lossy().trim_end()
}

// Signs in on a new connection. Its name is the person's, or for a later one, such as "nora/2".
fn sign_in(connection: Str) {
  (name, _) = connection.cut('/')
  request = json.object().put("op", "sign_in").put("token", "{name}-0123456789abcdef").finish()
  expect send(connection, request).contains("signed_in")
}

test "nothing is done for a client that hasn't signed in" {
  with_server(() => {
    (line, code) = each(
      (`{"op":"find","name":"Ballybeg"}`, "sign_in_first"),
      (`{"op":"sign_in","token":"nora"}`, "bad_token"),
      ("HELLO", "sign_in_first"),
    )
    reply = write_bytes("stranger", "{line}\n" + `{"op":"find","name":"Ballybeg"}` + "\n", 1s)
    expect reply.bytes().contains(code) and not reply.bytes().contains("found")
    expect reply.is_closed()
  })
}

test "a mistaken request is refused, and the connection stays open" {
  with_server(() => {
    sign_in("nora")
    misspelled = `{"op":"publish","place":"Ballybeg","text":"","conty":"Kerry"}`
    expect send("nora", misspelled).contains("bad_request")
    expect send("nora", `{"op":"sign_in","token":"x"}`).contains("signed_in_already")
  })
}

test "a confirmed note outlasts a power failure" {
  with_server(() => {
    note = `{"op":"publish","place":"Ballybeg","text":"A holy well."}`
    sign_in("nora")
    expect send("nora", note) == `{"type":"published","note":1}`
    power_loss()
    start([])
    sign_in("nora/2")
    expect send("nora/2", note) == `{"type":"published","note":2}`
  })
}

test "a line that's too long closes the connection" {
  with_server(() => {
    sign_in("nora")
    reply = write_bytes("nora", "x".repeat(200_000), 1s)
    expect reply.bytes().contains("too_long") and reply.is_closed()
  })
}

test "a name can be looked up" {
  with_server(() => {
    sign_in("nora")
    expect send("nora", `{"op":"find","name":"fionntra"}`)
      == `{"type":"found","places":[],"parishes":[{"id":"ventry","name":"Ventry","county":{"id":"kerry","name":"Kerry"}}],"counties":[]}`
  })
}

test "the broker doesn't start with a list that's wrong" {
  list = `{"counties":[],"parishes":[{"id":"p","names":["P"],"county":"nowhere"}],"places":[]}`
  scenarios.run(main, autostart: false, files: [("bad.json", list), ("people", roster)], () => {
    result = run_command("--listen 127.0.0.1:8090 --places bad.json --people people")
    expect result.exit_code == 2 and result.stderr.contains("no county with the id nowhere")
  })
}

test "the broker doesn't start if someone's role is unclear" {
  bad = each("nora 3 nora-0123456789abcdef\n", "{roster}\nnora 2 another-0123456789abcdef\n")
  scenarios.run(main, autostart: false, files: [("places", sample.file), ("bad", bad)], () => {
    result = run_command("--listen 127.0.0.1:8090 --places places --people bad")
    expect result.exit_code == 2 and result.stderr.contains("nora")
  })
}
