// These tests run the real main on a simulated network, disk and clock.
import server/scenarios { checkpoint, close, power_loss, start, write_bytes }
import ./protocol { Verb }

with scenarios

fn with_server(scenario: fn()) {
  scenarios.run(
    main,
    settings: [
      "--listen",
      "127.0.0.1:8090",
      "OFFICERS=olga:olga-0123456789abcdef",
      "CLERKS=carl:carl-0123456789abcdef,cora:cora-0123456789abcdef",
    ],
    scenario,
  )
}

// Sends a line on the named connection, which stays open. Returns the reply, which is empty if
// there wasn't one.
fn send(connection: Str, line: Str) -> Text {
  write_bytes(connection, "{line}\n", 10s).bytes().utf8_lossy().trim_end()
}

// Signs in on a connection that has the user's name.
fn sign_in(name: Str) {
  role = if name == "olga" { "officer" } else { "clerk" }
  expect send(name, "LOGIN {role} {name}-0123456789abcdef") == "OK signed in as {role} {name}"
}

test "a candidate is kept through a power failure, and the record says who added them" {
  with_server(() => {
    sign_in("olga")
    expect send("olga", "CANDIDATE Ann: Ann Okafor") == "OK added candidate ann: Ann Okafor"
    close("olga")
    power_loss()
    start([])
    sign_in("olga")
    expect send("olga", "candidate ann: Ann Other") == "ERR exists: there's already a candidate ann"

    record = send("observer", "RECORD")
    expect record.starts_with("  #1 20")
    expect record.ends_with("Z olga added candidate ann: Ann Okafor\nOK end of the record")
  })
}

test "each command is open to just those it's meant for" {
  for_anyone = ["help", "login", "quit", "record", "status"]
  for_officer = ["election", "candidate", "strike", "open"]
  with_server(() => {
    for name in ["olga", "carl"] { sign_in(name) }
    for verb in Verb.all {
      // The colon makes it malformed, so it does nothing even where it's allowed.
      admitted = ["observer", "carl", "olga"].filter(
        name => send(name, "{verb.name} :").starts_with("ERR usage")
      )
      if for_anyone.has(verb.name) {
        expect admitted == ["observer", "carl", "olga"]
      } else {
        expect for_officer.has(verb.name) and admitted == ["olga"]
      }
    }
  })
}

test "a wrong token closes the connection, even one for the other role" {
  with_server(() => {
    reply = write_bytes("carl", "LOGIN officer carl-0123456789abcdef\nHELP\n", 1s)
    expect reply.bytes() == "ERR token: that's no officer's token\n"
    expect reply.is_closed()
  })
}

test "the server won't start if the officer's token is a clerk's too" {
  with_server(() => {
    scenarios.send_sigterm()
    since = checkpoint()
    start(["CLERKS=carl:olga-0123456789abcdef"])
    expect since.exit_codes() == [2]
  })
}

test "a line that isn't a command closes a stranger's connection, but not a clerk's" {
  with_server(() => {
    reply = write_bytes("stranger", "HELLO\nHELP\n", 1s)
    expect reply.bytes() == "ERR unknown: no such command, see HELP\n"
    expect reply.is_closed()

    sign_in("carl")
    expect send("carl", "HELLO\n\nQUIT\nHELP")
      == "ERR unknown: no such command, see HELP\nOK goodbye"
  })
}
