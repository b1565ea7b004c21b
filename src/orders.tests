import ./commands
import ./console
import ./papers { Ranking }

test "the setup can be corrected until the box is opened" {
  var desk = console.after(["CANDIDATE bob: Bob Díaz", "CANDIDATE ann: Ann", "CANDIDATE x: Oops"])
  expect desk.send("OPEN") == "ERR missing: give the seats and the title with ELECTION"
  desk.accept(["ELECTION 3: Executive", "STRIKE x"])
  expect desk.send("STRIKE x") == "ERR missing: there's no candidate x"
  expect desk.send("OPEN") == "ERR missing: there are fewer candidates than seats"
  desk.accept(["ELECTION 2: Executive: 2027", "OPEN"])

  for line in ["ELECTION 1: Chair", "CANDIDATE cy: Cy", "STRIKE ann", "OPEN"] {
    expect desk.send(line) == "ERR phase: the box is open"
  }

  expect desk.send("STATUS")
    .starts_with("  Executive: 2027, 2 seats\n  ann  Ann\n  bob  Bob Díaz\n")
}

test "a malformed order is refused" {
  line = each(
    "ELECTION 0: Chair",
    "ELECTION -1: Chair",
    "ELECTION 99999999999999999999: Chair",
    "ELECTION 1",
    "ELECTION 1: ",
    "CANDIDATE ann",
    "CANDIDATE a_n: Ann",
    "CANDIDATE seventeen-letters: Ann",
    "CANDIDATE ann: Ann\rOK",
    "OPEN now",
    "CHECKS",
    "CHECKS sometimes",
    "SETTLE b1/1 third: neither",
    "SETTLE b1/1: no keying",
    "SETTLE b1/1 first",
  )
  var desk = console.after([])
  expect desk.send(line).starts_with("ERR usage: ")
}

test "there's room for 100 candidates and as many seats" {
  var desk = console.after(["ELECTION 100: Congress"])
  for number in 1..=100 { desk.accept(["CANDIDATE c{number}: Delegate {number}"]) }
  expect desk.send("CANDIDATE late: Late") == "ERR full: there can be at most 100 candidates"
  expect desk.send("ELECTION 101: Congress") == "ERR full: there can be at most 100 seats"
  desk.accept(["OPEN"])
}

test "the officer rules on doubtful papers, and only on those" {
  var desk = console.opened(1)
  desk.accept(["BATCH b1 3", "PAPER ann", "DOUBT: a tick for bob", "DOUBT: blank", "END b1"])
  for (line, reply) in [
    ("DOUBTS", "  b1/2 a tick for bob\n  b1/3 blank\nOK 2 shown of 2 waiting"),
    ("REJECT b1/1: unwelcome", "ERR missing: b1/1 isn't a doubtful paper"),
    ("ACCEPT b1/4 ann: extra", "ERR missing: b1/4 isn't a doubtful paper"),
    ("REJECT b2/2: smudged", "ERR missing: there's no batch b2 in the box"),
    ("REJECT b1: smudged", "ERR usage: name a paper by its batch and number, as in b1/3"),
    ("REJECT b1/2", "ERR usage: write REJECT label/n: reason"),
    ("ACCEPT b1/2 bob bob: clear", "ERR usage: rank one or more candidates, each only once"),
    ("REJECT b1/2: no number", "OK rejected b1/2: no number; clerk's note: a tick for bob"),
    (
      "ACCEPT b1/2 bob: intent is clear",
      "OK accepted b1/2 as bob: intent is clear; clerk's note: a tick for bob",
    ),
    ("DOUBTS", "  b1/3 blank\nOK 1 shown of 1 waiting"),
  ] {
    expect desk.send(line) == reply
  }

  expect desk.state.rulings.all().values() == [:accepted([1])]
  expect desk.send("STATUS").contains("Doubtful papers: 1 ruled on, 1 waiting\n")
}

test "a voided batch leaves the box with its doubts, and no other batch does" {
  var desk = console.opened(1)
  for label in ["b1", "b10"] {
    desk.accept(["BATCH {label} 3", "PAPER di ann", "DOUBT: a tick", "DOUBT: blank", "END {label}"])
    desk.accept(["ACCEPT {label}/2 cy: clear"])
  }

  for (line, reply) in [
    ("VOID b1: keyed twice", "OK voided batch b1 of 3 papers: keyed twice"),
    ("VOID b1: keyed twice", "ERR missing: there's no batch b1 in the box"),
    ("REJECT b1/3: blank", "ERR missing: there's no batch b1 in the box"),
    ("BATCH b1 3", "ERR exists: batch b1 was voided, so use a new label"),
    (
      "BATCHES",
      "  Batch  Papers  Clerk  Checker\n  b10         3  carl   -\nOK 1 batch in the box",
    ),
    ("SHOW b2", "ERR missing: there's no batch b2 in the box"),
  ] {
    expect desk.send(line) == reply
  }

  expect desk.send("STATUS").contains("in the box: 3\n  Doubtful papers: 1 ruled on, 1 waiting\n")
  expect desk.send("SHOW b1").ends_with("OK batch b1, entered by carl, was voided")
  expect desk.send("SHOW b10").starts_with(
    "  1. di ann\n  2. doubtful, accepted as cy: a tick\n  3. doubtful, waiting: blank\n"
  )
}

test "the box is sealed only when every doubt is ruled on and the totals agree, and then it's fixed" {
  var desk = console.opened(1)
  desk.accept(["BATCH b1 2", "DOUBT: a tick", "DOUBT: blank", "END b1", "REJECT b1/2: blank"])
  expect desk.send("SEAL 2") == "ERR phase: rule on every paper in DOUBTS first"
  desk.accept(["REJECT b1/1: no number"])
  expect desk.send("SEAL 2") == "ERR missing: there's no valid paper to count"
  desk.accept(["ACCEPT b1/1 bob cy: on reflection", "BATCH b2 1", "PAPER di", "END b2"])
  desk.accept(["BATCH b3 1", "PAPER ann", "END b3", "VOID b3: a copy", "BATCH late 1", "PAPER ann"])
  expect desk.send("SEAL 4") == "ERR mismatch: you expected 4 and the box holds 3"
  expect desk.send("SEAL 3") == "OK sealed the box: 3 papers, 2 valid, 1 rejected"

  for line in [
    "END late", "VOID b1: x", "ACCEPT b1/2 di: x", "REJECT b1/1: x", "STRIKE di", "OPEN", "SEAL 3",
  ] {
    expect desk.send(line) == "ERR phase: the box is sealed"
  }

  expect desk.send("SHOW b1")
    .starts_with("  1. doubtful, accepted as bob cy: a tick\n  2. doubtful, rejected: blank\n")
  expect desk.state.valid_rankings() == [[1, 2], [3]]
}

test "checks are optional unless the officer's last word before opening was to require them" {
  (orders, is_required) =
    each(("STATUS", false), ("CHECKS Required", true), ("CHECKS required\nCHECKS optional", false))
  var desk = console.after(commands.setup(1, "Chair", ["ann: Ann"]))
  for order in orders.lines() { desk.accept([order]) }
  desk.accept(["OPEN"])
  expect desk.send("CHECKS {each("required", "optional")}") == "ERR phase: the box is open"

  desk.accept(["BATCH b1 1", "PAPER ann", "END b1"])
  expect desk.send("SEAL 1")
    == if is_required {
      "ERR phase: have every batch in BATCHES checked first"
    } else {
      "OK sealed the box: 1 paper, 1 valid, 0 rejected"
    }
}

test "a voided batch needs no check, and its check doesn't stand in for another's" {
  var desk = console.after(commands.setup(1, "Chair", ["ann: Ann"]) + ["CHECKS required", "OPEN"])
  for label in ["b1", "b2"] { desk.key_twice(label, [("PAPER ann", "PAPER ann")]) }
  desk.accept(["BATCH b3 1", "PAPER ann", "END b3", "VOID b2: a copy"])
  expect desk.send("STATUS").contains("Batches checked: 1 of 2, required\n")
  expect desk.send("BATCHES").starts_with(
    "  Batch  Papers  Clerk  Checker\n  b1          1  carl   cora\n  b3          1  cora   -\nOK"
  )
  expect desk.send("SEAL 2") == "ERR phase: have every batch in BATCHES checked first"
  desk.accept(["VOID b3: a copy", "SEAL 1"])
}

test "a difference counts as the officer last decided, and that's fixed by the seal" {
  var desk = console.opened(1)
  desk.key_twice("b1", [("PAPER ann bob", "PAPER bob ann"), ("PAPER di", "PAPER di")])
  decisions: List<(Text, Text, List<Ranking>)> = [
    ("SETTLE b1/1 first: so", "OK settled b1/1 for the first keying: so", [[0, 1], [3]]),
    ("settle B1/1 SECOND: so", "OK settled b1/1 for the second keying: so", [[1, 0], [3]]),
    ("ACCEPT b1/1 cy: so", "OK accepted b1/1 as cy: so", [[2], [3]]),
    ("REJECT b1/1: so", "OK rejected b1/1: so", [[3]]),
  ]
  desk.accept([decisions[each(0..4)].0])
  (line, reply, counted) = decisions[each(0..4)]
  expect desk.send(line) == reply
  expect desk.send("SEAL 2")
    == "OK sealed the box: 2 papers, {counted.size} valid, {2 - counted.size} rejected"

  for (late, _, _) in decisions { expect desk.send(late) == "ERR phase: the box is sealed" }
  expect desk.state.valid_rankings() == counted
}

test "only a difference can be settled" {
  var desk = console.opened(1)
  for label in ["b1", "v1"] {
    desk.key_twice(label, [
      ("PAPER ann", "PAPER ann"),
      ("PAPER ann", "DOUBT: torn"),
      ("DOUBT: torn", "PAPER ann"),
      ("PAPER ann", "PAPER ann bob"),
    ])
  }

  desk.accept(["SETTLE v1/4 first: so", "VOID v1: a copy", "BATCH b2 1", "PAPER cy", "END b2"])
  for id in ["b1/1", "b1/2", "b1/3", "b1/5", "b2/1", "b9/1", "v1/4"] {
    expect desk.send("SETTLE {id} second: so") == "ERR missing: {id} isn't a difference"
  }

  expect desk.send("REJECT b1/1: unwelcome") == "ERR missing: b1/1 isn't a doubtful paper"
  expect desk.send("DIFFERENCES") == "  b1/4 first: ann; second: ann bob\nOK 1 shown of 1 waiting"
}

test "a box isn't sealed if its only paper is a rejected difference" {
  var desk = console.opened(1)
  desk.key_twice("b1", [("PAPER ann", "PAPER bob")])
  desk.accept(["REJECT b1/1: blank"])
  expect desk.send("SEAL 1") == "ERR missing: there's no valid paper to count"
}
