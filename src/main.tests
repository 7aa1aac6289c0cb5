// These tests run the real main on a simulated network, disk and clock.
import server/scenarios { power_loss, run_command, start, write_bytes }
import ./sample

with scenarios

fn with_server(scenario: fn()) {
  scenarios.run(
    main,
    settings: ["--listen", "127.0.0.1:8090", "--places", "places.json"],
    files: [("places.json", sample.file)],
    scenario,
  )
}

// Sends a line on the named connection, which stays open, and returns what comes back.
fn send(connection: Str, line: Str) -> Text {
  write_bytes(connection, "{line}\n", 10s).bytes().utf8_lossy().trim_end()
}

test "a confirmed note outlasts a power failure" {
  with_server(() => {
    note = `{"op":"publish","place":"Ballybeg","text":"A holy well."}`
    expect send("before", note) == `{"type":"published","note":1}`
    power_loss()
    start([])
    expect send("after", note) == `{"type":"published","note":2}`
  })
}

test "a line that's too long closes the connection" {
  with_server(() => {
    reply = write_bytes("nora", "x".repeat(200_000), 1s)
    expect reply.bytes().contains("too_long") and reply.is_closed()
  })
}

test "a name can be looked up" {
  with_server(() => {
    expect send("nora", `{"op":"find","name":"fionntra"}`)
      == `{"type":"found","places":[],"parishes":[{"id":"ventry","name":"Ventry","county":{"id":"kerry","name":"Kerry"}}],"counties":[]}`
  })
}

test "the broker doesn't start with a list that's wrong" {
  list = `{"counties":[],"parishes":[{"id":"p","names":["P"],"county":"nowhere"}],"places":[]}`
  scenarios.run(main, autostart: false, files: [("bad.json", list)], () => {
    result = run_command("--listen 127.0.0.1:8090 --places bad.json")
    expect result.exit_code == 2 and result.stderr.contains("no county with the id nowhere")
  })
}
