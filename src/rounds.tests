import sim
import tasks
import ./commands
import ./console

test "nothing is counted before the seal" {
  var desk = console.opened(1)
  expect desk.send("COUNT") == "ERR phase: the box is open"
  expect desk.send("SHEET") == "ERR missing: there's no such round, with 0 counted"
}

test "the count goes a round at a time, and takes lots only for a tie" {
  var desk = console.sealed(1, ["ann", "ann", "ann", "bob", "bob", "cy bob", "di cy"])
  for (line, ending) in [
    ("LOT cy: a hat", "ERR phase: there's no tie that needs lots"),
    ("COUNT", "from: cy, di.\nOK counted round 1"),
    ("COUNT", "ERR tie: draw lots among those named in STATUS, and enter the result with LOT"),
    ("STATUS", "from: cy, di.\nOK the box is sealed"),
    ("LOT bob: a hat", "ERR mismatch: that candidate isn't in the tie"),
    ("LOT zed: a hat", "ERR missing: there's no candidate zed"),
    ("LOT di", "ERR usage: write LOT code [round]: how it was drawn"),
    ("LOT di: a hat", "Next: the exclusion of Cy.\nOK drew di by lot (a hat), and counted round 2"),
    ("LOT bob: a hat", "ERR phase: there's no tie that needs lots"),
    ("COUNT", "Next: the exclusion of Bob.\nOK counted round 3"),
    ("COUNT", "Elected: Ann.\nOK counted round 4"),
    ("COUNT", "ERR phase: the count is complete"),
    ("SHEET 3", "Next: the exclusion of Bob.\nOK round 3 of 4 so far"),
    ("SHEET 5", "ERR missing: there's no such round, with 4 counted"),
  ] {
    expect desk.send(line).ends_with(ending)
  }

  expect desk.send("SHEET 2").contains("The drawing of lots: a hat\n")
}

test "a lot has to name its round if its candidate has been in a drawing before" {
  // Cy and Di have no votes. Once they're out, Ann and Bob are level.
  var desk = console.sealed(1, ["ann", "bob"])
  desk.accept(["COUNT", "LOT cy 2: a hat", "COUNT", "LOT ann: their first drawing"])

  // Here all but Ann are level.
  desk = console.sealed(1, ["ann", "ann", "bob", "cy", "di"])
  desk.accept(["COUNT", "LOT bob: a hat"])
  for stale in ["LOT cy: a hat", "LOT cy 2: a hat", "LOT cy 4: a hat"] {
    expect desk.send(stale)
      == "ERR tie: that lot may be for another tie than round 3's. If you drew it for that round, write LOT cy 3: how it was drawn"
  }

  expect desk.send("LOT cy di: a hat").starts_with("ERR usage")
  expect desk.send("LOT bob 3: a hat") == "ERR mismatch: that candidate isn't in the tie"
  expect desk.send("LOT cy 3: a coin").ends_with("OK drew cy by lot (a coin), and counted round 3")
}

test "a round that was worked out twice is saved once" {
  var state = console.sealed(1, ["ann", "bob"]).state
  round = next_round(state, none)
  expect save(edit state, round) == "counted round 1"
  expect save(edit state, round) fails Refusal { kind: :busy, .. }
}

test "the count doesn't go on from sheets that a recount of the box wouldn't give" {
  var desk = console.sealed(1, ["ann", "ann", "ann", "bob", "bob", "cy bob", "di cy"])
  desk.accept(["COUNT", "LOT di: a hat"])

  // One of these boxes differs in a first preference, and the other only in a second.
  var other = console.sealed(1, ["ann", "ann", "ann", "bob", "bob", "cy bob", each("cy", "di bob")])
  for round in desk.state.saved_rounds() {
    other.state.add_round(other.state.latest_round(), round)
  }

  expect next_round(desk.state, none) succeeds
  sim.allow_panics(1)
  expect tasks.isolated(() => { _ = next_round(other.state, none) }) fails tasks.StopReport { .. }
}

test "equal surpluses stop the count too, and the one that's drawn goes first" {
  var desk = console.sealed(3, ["ann cy", "ann", "ann", "bob di", "bob", "bob", "cy"])
  expect desk.send("COUNT").contains("The officer draws whose surplus goes first, from: ann, bob.")
  expect desk.send("COUNT").starts_with("ERR tie")
  expect desk.send("LOT cy: a hat").starts_with("ERR mismatch")
  expect desk.send("LOT bob: a hat").starts_with("  ROUND 2: surplus of Bob\n")
}

test "each drawing among three equal surpluses needs its own lot" {
  rankings = List.filled_by(9, at => ["a", "b", "c"][at % 3])
  var desk = console.sealed(4, rankings, commands.named(["a", "b", "c", "d", "e"]))
  desk.accept(["COUNT", "LOT a: a hat"])
  expect desk.send("LOT b: a hat").starts_with("ERR tie")
  expect desk.send("LOT b 3: a hat").starts_with("  ROUND 3: surplus of b\n")
}

test "equal surpluses need no lot if an earlier round separates them" {
  rankings = List.filled(10, "a c") + List.filled(7, "b") + ["c", "c", "d", "e"]
  var desk = console.sealed(4, rankings, commands.lettered(["Ann", "Bob", "Cy", "Di", "Ed"]))
  desk.accept(["COUNT"])
  second = desk.send("COUNT")
  expect second.contains("  Bob             7.00000             7.00000  elected in round 1\n")
  expect second.contains("  Cy              2.00000  +5.00000   7.00000  elected in round 2\n")
  expect second.ends_with("  Next: the surplus of Bob.\nOK counted round 2")

  third = desk.send("COUNT")
  expect third.lines()[1]
    == "  Bob and Cy tie for the largest surplus. Looking back, Bob had more in round 1."
  expect third.contains("  Exhausted       0.00000  +1.99997   1.99997\n")
  expect third.contains("  Rounding loss   0.00000  +0.00003   0.00003\n")
  expect third.ends_with("  Next: the surplus of Cy.\nOK counted round 3")
}
