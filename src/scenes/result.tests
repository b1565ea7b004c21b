// The result, as the server gives it.
import tasks
import server/scenarios { start }
import ../commands
import ../console
import ../main { with_server }
import ./clients { accept, count_first_round, open_box, receive, send, sign_in }

with scenarios

const no_result_yet = "ERR phase: the count isn't complete"

const executive_result = console.indented("""
  RESULT: Executive, 2 seats
  Papers: 17, 16 valid, 1 rejected. Quota: 6.

  Candidate      Round 1  Round 2  Round 3
  Ann               8.00     6.00     6.00  elected in round 1
  Bob               3.00     4.25     6.25  elected in round 3
  Cy                3.00     3.50     3.50  not elected
  Di                2.00     2.00     0.00  excluded in round 3
  Exhausted         0.00     0.25     0.25
  Rounding loss     0.00     0.00     0.00
  Valid vote       16.00    16.00    16.00

  The count is complete. Elected: Ann and Bob.
  """)
  + "OK result after 3 rounds"

// Stops with one round to go. There's no result at any stage on the way.
fn nearly_count_the_executive() {
  for name in ["olga", "carl"] { sign_in(name) }
  setup = commands.setup(2, "Executive", commands.named(["Ann", "Bob", "Cy", "Di"]))
  papers = [(5, "ann bob"), (2, "ann cy"), (1, "ann"), (3, "bob"), (3, "cy"), (2, "di bob")]
    .map(((size, ranking)) => "PAPER {ranking}\n".repeat(size))
    .join("")
  for (name, lines) in [
    ("olga", "HELP"),
    ("olga", setup.join("\n")),
    ("olga", "OPEN"),
    ("carl", "BATCH b1 17\n{papers}DOUBT: blank\nEND b1"),
    ("olga", "REJECT b1/17: blank\nSEAL 17"),
    ("olga", "COUNT"),
    ("olga", "COUNT"),
  ] {
    accept(name, [lines])
    for asker in ["observer", "carl", "olga"] { expect send(asker, "RESULT") == no_result_yet }
  }
}

test "once the count is complete, everyone gets the same result sheet, and it changes nothing" {
  with_server(() => {
    nearly_count_the_executive()
    accept("olga", ["COUNT"])
    accept("watcher", ["WATCH"])
    record = send("observer", "RECORD")
    for name in ["observer", "carl", "olga"] { expect send(name, "RESULT") == executive_result }
    expect send("observer", "RESULT 2") == "ERR usage: write RESULT"
    expect send("observer", "RECORD") == record
    expect receive("watcher") == ""
    expect send("observer", "SHEET 2").contains("Bob             3.00000  +1.25000   4.25000\n")
    expect send("observer", "HELP").contains("\n  RESULT  ")

    start([])
    expect send("latecomer", "RESULT") == executive_result
  })
}

test "those who ask for the result as the last round is counted get all of it or none" {
  with_server(() => {
    nearly_count_the_executive()
    replies = simulate(only: [], () => tasks.map(["observer", "olga", "carl"], name => {
      send(name, if name == "olga" { "COUNT\nRESULT" } else { "RESULT" })
    }))

    expect replies[1].ends_with("OK counted round 3\n{executive_result}")
    for reply in [replies[0], replies[2]] {
      expect reply == executive_result or reply == no_result_yet
    }
  })
}

test "the result sheet counts the box as it was sealed, and gives the drawing of lots" {
  with_server(() => {
    open_box()
    accept("carl", commands.batch("b1", ["ann", "ann", "bob ann", "cy", "cy"]))
    accept("carl", commands.batch("b2", ["bob"]))
    accept("cora", commands.check("b1", ["ann", "ann", "bob ann", "cy", "bob"]))
    accept("olga", ["REJECT b1/5: torn", "VOID b2: twice", "SEAL 5", "COUNT"])
    expect send("observer", "RESULT") == no_result_yet

    accept("olga", ["LOT bob: a hat"])
    expect send("observer", "RESULT")
      == console.indented("""
        RESULT: Chair, 1 seat
        Papers: 5, 4 valid, 1 rejected. Quota: 3.

        Candidate      Round 1  Round 2
        Ann               2.00     3.00  elected in round 2
        Bob               1.00     0.00  excluded in round 2
        Cy                1.00     1.00  not elected
        Exhausted         0.00     0.00
        Rounding loss     0.00     0.00
        Valid vote        4.00     4.00

        Round 2: Bob was drawn by lot: a hat
        The count is complete. Elected: Ann.
        """)
        + "OK result after 2 rounds"
  })
}

test "STATUS marks a right-to-left title and winner, and nothing in the record is marked" {
  with_server(() => {
    for name in ["olga", "carl"] { sign_in(name) }
    expect send("olga", "ELECTION 1: ועד") == "OK called the election for 1 seat: ועד"
    expect send("olga", "CANDIDATE a: שרה") == "OK added candidate a: שרה"
    accept("olga", ["OPEN"])
    count_first_round(["a"])

    (before, after) = ("\u{200e}\u{202b}", "\u{202c}\u{200e}")
    status = send("observer", "STATUS")
    expect status.starts_with("  {before}ועד{after}, 1 seat\n  a  שרה\n")
    expect status.ends_with("Elected: {before}שרה{after}.\nOK the box is sealed")
    expect send("observer", "RECORD").replace("ועד", "").replace("שרה", "").is_ascii()
  })
}
