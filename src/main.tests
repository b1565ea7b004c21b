// Starting and stopping. Like those in scenes/, these tests run the real main on a simulated
// network, disk and clock.
import server/scenarios { checkpoint, close, power_loss, start }
import ./scenes/clients { send, sign_in }

with scenarios

pub fn with_server(scenario: fn()) {
  scenarios.run(
    main,
    settings: [
      "--listen",
      "127.0.0.1:8090",
      "OFFICERS=olga:olga-0123456789abcdef",
      "CLERKS=carl:carl-0123456789abcdef,cora:cora-0123456789abcdef,cleo:cleo-0123456789abcdef",
    ],
    scenario,
  )
}

test "a candidate is kept through a power failure, and the record says who added them" {
  with_server(() => {
    sign_in("olga")
    expect send("olga", "CANDIDATE Ann: Ann Okafor") == "OK added candidate ann: Ann Okafor"
    close("olga")
    power_loss()
    start([])
    sign_in("olga")
    expect send("olga", "candidate ann: Ann Other") == "ERR exists: there's already a candidate ann"

    record = send("observer", "RECORD")
    expect record.starts_with("  #1 20")
    expect record.ends_with("Z olga added candidate ann: Ann Okafor\nOK end of the record")
  })
}

test "the server won't start if the officer's token is a clerk's too" {
  with_server(() => {
    scenarios.send_sigterm()
    since = checkpoint()
    start(["CLERKS=carl:olga-0123456789abcdef"])
    expect since.exit_codes() == [2]
  })
}

test "a shutdown doesn't wait for a watcher, or for someone who has quit but not hung up" {
  with_server(() => {
    expect send("observer", each("WATCH", "QUIT")).starts_with("OK")
    since = checkpoint()
    scenarios.send_sigterm()
    expect since.exit_codes() == [0]
    expect checkpoint().at - since.at < 1_000
  })
}
