// These tests run the real main on a simulated network, disk and clock.
import server/scenarios { power_loss, start, write_bytes }

with scenarios

fn with_server(scenario: fn()) {
  scenarios.run(main, settings: ["--listen", "127.0.0.1:8090"], scenario)
}

// Sends a line on the named connection, which stays open. Returns the reply, which is empty if
// there wasn't one.
fn send(connection: Str, line: Str) -> Text {
  write_bytes(connection, "{line}\n", 10s).bytes().utf8_lossy().trim_end()
}

test "a candidate is kept through a power failure" {
  with_server(() => {
    expect send("before", "CANDIDATE Ann: Ann Okafor") == "OK added candidate ann, Ann Okafor"
    power_loss()
    start([])
    expect send("after", "candidate ann: Ann Other")
      == "ERR exists: there's already a candidate ann"
  })
}

test "a line that isn't a command closes the connection, and the lines after it aren't run" {
  with_server(() => {
    reply = write_bytes("stranger", "HELLO\nCANDIDATE ann: Ann\n", 1s)
    expect reply.bytes() == "ERR unknown: there's no such command\n"
    expect reply.is_closed()
  })
}
