// These tests run the real main on a simulated network, disk and clock.
import server/scenarios { power_loss, start, write_bytes }

with scenarios

fn with_server(scenario: fn()) {
  scenarios.run(main, settings: ["--listen", "127.0.0.1:8090"], scenario)
}

// Sends a line on the named connection, which stays open, and returns what comes back.
fn send(connection: Str, line: Str) -> Text {
  write_bytes(connection, "{line}\n", 10s).bytes().utf8_lossy().trim_end()
}

test "a confirmed note outlasts a power failure" {
  with_server(() => {
    note = `{"op":"publish","place":"Ballybeg","text":"A holy well."}`
    expect send("before", note) == `{"type":"published","note":1}`
    power_loss()
    start([])
    expect send("after", note) == `{"type":"published","note":2}`
  })
}

test "a line that's too long closes the connection" {
  with_server(() => {
    reply = write_bytes("nora", "x".repeat(200_000), 1s)
    expect reply.bytes().contains("too_long") and reply.is_closed()
  })
}
