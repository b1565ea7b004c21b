// Who may use each command, and whose batches they may read.
import server/scenarios { close, start, write_bytes }
import ../main { with_server }
import ../protocol { Verb }
import ./clients { accept, open_box, send, sign_in }

with scenarios

test "each command is open to just those it's meant for" {
  for_anyone = [
    "help", "login", "quit", "record", "status", "doubts", "batches", "sheet", "working", "result",
    "watch",
  ]
  for_clerks = ["batch", "check", "paper", "doubt", "undo", "cancel", "end"]
  for_officer = [
    "election", "candidate", "strike", "checks", "open", "accept", "reject", "differences",
    "settle", "void", "seal", "count", "lot",
  ]
  with_server(() => {
    for name in ["olga", "carl"] { sign_in(name) }
    for verb in Verb.all {
      // The colon makes it malformed, so it does nothing even where it's allowed.
      admitted = ["observer", "carl", "olga"].filter(
        name => send(name, "{verb.name} :").starts_with("ERR usage")
      )
      if for_anyone.has(verb.name) {
        expect admitted == ["observer", "carl", "olga"]
      } else if verb is :show {
        expect admitted == ["carl", "olga"]
      } else if for_clerks.has(verb.name) {
        expect admitted == ["carl"]
      } else {
        expect for_officer.has(verb.name) and admitted == ["olga"]
      }
    }
  })
}

test "a wrong token closes the connection, even one for the other role" {
  with_server(() => {
    reply = write_bytes("carl", "LOGIN officer carl-0123456789abcdef\nHELP\n", 1s)
    expect reply.bytes() == "ERR token: that's no officer's token\n"
    expect reply.is_closed()
  })
}

test "a deputy acts under their own name, and a token may have a colon in it" {
  with_server(() => {
    start(["OFFICERS=olga:olga-0123456789abcdef,dev:dev:0123456789abcdef"])
    sign_in("olga")
    expect send("dev", "LOGIN officer dev:0123456789abcdef") == "OK signed in as officer dev"
    accept("olga", ["ELECTION 1: Chair"])
    accept("dev", ["CANDIDATE a: Ann"])

    record = send("observer", "RECORD")
    expect record.lines()[0].ends_with("Z olga called the election for 1 seat: Chair")
    expect record.ends_with("Z dev added candidate a: Ann\nOK end of the record")
  })
}

test "nobody can sign in over an unfinished batch, so it's recorded under the clerk who keyed it" {
  with_server(() => {
    open_box()
    accept("carl", ["BATCH b3 1", "PAPER ann"])
    for login in [
      "clerk cora-0123456789abcdef",
      "officer olga-0123456789abcdef",
      "clerk wrong",
      "clerk carl-0123456789abcdef",
    ] {
      expect send("carl", "LOGIN {login}") == "ERR phase: END or CANCEL batch b3 first"
    }

    expect send("carl", "LOGIN clerk").starts_with("ERR usage")
    expect send("carl", "END b3") == "OK entered batch b3: 1 paper, 0 doubtful"
    expect send("observer", "BATCHES").contains("b3          1  carl   -\n")
    expect send("carl", "LOGIN clerk cora-0123456789abcdef") == "OK signed in as clerk cora"
    expect send("carl", "SHOW b3") == "ERR denied: batch b3 is another clerk's"

    accept("carl", ["BATCH b4 1"])
    expect send("carl", "LOGIN clerk carl-0123456789abcdef").starts_with("ERR phase")
    accept("carl", ["CANCEL", "LOGIN clerk carl-0123456789abcdef"])
  })
}

// Carl's b1 is in the box, and his b2 is voided. Everyone asks on a new connection.
fn expect_only_carl_and_olga_to_read() {
  for name in ["olga", "carl", "cora"] {
    close(name)
    sign_in(name)
    expect send(name, "SHOW b9") == "ERR missing: there's no batch b9 in the box"
  }

  for label in ["b1", "b2"] {
    expect send("cora", "SHOW {label}") == "ERR denied: batch {label} is another clerk's"
  }

  for name in ["olga", "carl"] {
    expect send(name, "SHOW b1") == "  1. ann bob\nOK batch b1, entered by carl, is in the box"
    expect send(name, "SHOW b2") == "  1. cy\nOK batch b2, entered by carl, was voided"
  }
}

test "a clerk reads back only their own batches, voided or not, and an officer reads them all" {
  with_server(() => {
    open_box()
    accept("carl", ["BATCH b1 1", "PAPER ann bob", "END b1", "BATCH b2 1", "PAPER cy", "END b2"])
    accept("olga", ["VOID b2: wrong pile"])
    expect_only_carl_and_olga_to_read()

    start([])
    expect_only_carl_and_olga_to_read()

    accept("olga", ["SEAL 1", "COUNT"])
    expect_only_carl_and_olga_to_read()
  })
}
