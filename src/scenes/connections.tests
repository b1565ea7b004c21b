// What ends a connection, and how long anyone may take over a line.
import sim
import server/scenarios { write_bytes }
import ../main { with_server }
import ./clients { accept, open_box, send, sign_in }

with scenarios

test "a line that isn't a command closes a stranger's connection, but not a clerk's" {
  with_server(() => {
    reply = write_bytes("stranger", "HELLO\nHELP\n", 1s)
    expect reply.bytes() == "ERR unknown: no such command, see HELP\n"
    expect reply.is_closed()

    sign_in("carl")
    expect send("carl", "HELLO\n\nQUIT\nHELP")
      == "ERR unknown: no such command, see HELP\nOK goodbye"
  })
}

test "a line that's too long closes the connection, after the replies to those before it" {
  with_server(() => {
    reply = write_bytes("observer", "DOUBTS\n{"x".repeat(5_000)}\nDOUBTS\n", 1s)
    expect reply.bytes() == "OK 0 shown of 0 waiting\nERR usage: that line is too long\n"
    expect reply.is_closed()
  })
}

test "a line may end in a carriage return too, and may have up to 4,096 bytes" {
  with_server(() => {
    for line in ["STATUS\r", "STATUS".pad_end(4_096)] {
      expect send("observer", line) == "OK the box hasn't been opened"
    }

    expect send("observer", "STATUS".pad_end(4_097)) == "ERR usage: that line is too long"
  })
}

test "a line that isn't UTF-8 closes an observer's connection, but not a clerk's" {
  with_server(() => {
    sign_in("carl")
    for name in ["observer", "carl"] {
      reply = write_bytes(name, concat(["STATUS", [0xff], "\n"]), 1s)
      expect reply.bytes() == "ERR unknown: that isn't UTF-8 text\n"
      expect reply.is_closed() == (name == "observer")
    }

    expect send("carl", "STATUS") == "OK the box hasn't been opened"
  })
}

test "a clerk who pauses for six minutes in the middle of a line keeps their batch" {
  with_server(() => {
    open_box(["A", "B"])
    accept("carl", ["BATCH b1 2", "PAPER a"])
    expect write_bytes("carl", "PAPER b", 1s).bytes().is_empty()
    scenarios.wait(6m)
    expect send("carl", "") == "OK paper 2 of 2: b"
    expect send("carl", "END b1") == "OK entered batch b1: 2 papers, 0 doubtful"
  })
}

// Each is who is signed in, what they've sent so far, and the line that they're typing.
const typists = [
  ("carl", "BATCH b2 1", "PAPER bob"),
  ("cora", "CHECK b1", "DOUBT: torn"),
  ("carl", "STATUS", "SHOW b1"),
  ("olga", "STATUS", "VOID b1: twice"),
  ("olga", "WATCH", "DOUBTS"),
]

// Sends part of a line and waits. Returns whether the connection is still open.
fn survives_pause(connection: Str, typed: Str, pause: Duration) -> Bool {
  if write_bytes(connection, typed, 1s).is_closed() { return false }
  scenarios.wait(pause, jumps: 4)
  not write_bytes(connection, "", 1s).is_closed()
}

type Minutes = Int where 0 <= it < 60
type Pauses = List<Minutes> where it.size <= 3

test "staff may pause anywhere in any line, as often as they like, for up to an hour" (
  pauses: Pauses,
) {
  (name, earlier, line) = each(typists)
  with_server(() => {
    open_box()
    accept("carl", ["BATCH b1 1", "PAPER ann", "END b1"])
    accept(name, [earlier])

    var rest = line
    for minutes in pauses {
      if rest.is_empty() { break }
      typed = rest.first_bytes(1 + Sim.below(rest.size))
      expect survives_pause(name, typed, 1m * minutes)
      rest = rest[typed.size..]
    }

    accept(name, [rest])
  })
}

test "an hour of silence in the middle of a line ends a clerk's connection" {
  with_server(() => {
    sign_in("carl")
    expect survives_pause("carl", "BAT", 59m)
    expect not survives_pause("carl", "", 2m)
  })
}

test "an observer has five minutes in all for a line, from when they begin it" {
  with_server(() => {
    accept("observer", [each("DOUBTS", "WATCH")])
    expect survives_pause("observer", "", 50m)
    expect survives_pause("observer", "STA", 4m)
    expect not survives_pause("observer", "T", 2m)
  })
}
