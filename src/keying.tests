import ./console

test "a clerk's slips are refused or taken back, and leave the rest of the batch alone" {
  var desk = console.opened(1)
  for (line, reply) in [
    ("PAPER ann", "ERR phase: begin with BATCH"),
    ("BATCH B1 2", "OK key the 2 papers, and then write END b1"),
    ("UNDO", "ERR missing: the batch has no papers yet"),
    ("PAPER  Di ann", "OK paper 1 of 2: di ann"),
    ("PAPER ann zed", "ERR missing: there's no candidate zed"),
    ("PAPER ann bob ann", "ERR usage: rank one or more candidates, each only once"),
    ("PAPER", "ERR usage: write PAPER code code ..."),
    ("END b1", "ERR mismatch: you counted 2 and keyed 1"),
    ("BATCH b2 1", "ERR phase: END or CANCEL batch b1 first"),
    ("DOUBT: blank", "OK paper 2 of 2: doubtful: blank"),
    ("PAPER cy", "OK paper 3 of 2: cy"),
    ("END b1", "ERR mismatch: you counted 2 and keyed 3"),
    ("UNDO", "OK took back paper 3: cy"),
    ("END b2", "ERR mismatch: you're keying batch b1"),
    ("END b1", "OK entered batch b1: 2 papers, 1 doubtful"),
    ("BATCH b1 2", "ERR exists: batch b1 has been entered already"),
    ("BATCH b2 1", "OK key the 1 paper, and then write END b2"),
    ("PAPER bob", "OK paper 1 of 1: bob"),
    ("CANCEL", "OK dropped the draft of batch b2"),
    ("END b2", "ERR phase: begin with BATCH"),
  ] {
    expect desk.send(line) == reply
  }

  expect desk.state.paper_count == 2
  expect desk.state.batches.get("b1")?.papers == some([:ranked([3, 0]), :doubtful("blank")])
}

test "no batch begins before the box is open" {
  var desk = console.after([])
  expect desk.send("BATCH b1 1") == "ERR phase: the box hasn't been opened"
}

test "a batch of the largest size isn't saved with a paper left over" {
  var desk = console.opened(1)
  expect desk.send("BATCH b1 1001") == "ERR full: a batch has at most 1000 papers"
  desk.accept(["BATCH b1 1000"])
  for _ in 0..1_001 { desk.accept(["PAPER ann"]) }
  expect desk.send("PAPER ann") == "ERR full: a batch has at most 1000 papers"
  expect desk.send("END b1") == "ERR mismatch: you counted 1000 and keyed 1001"
  desk.accept(["UNDO", "END b1"])
}

test "a check is refused for the first reason that applies" {
  var desk = console.after([])
  expect desk.send("CHECK b1") == "ERR phase: the box hasn't been opened"

  desk = console.opened(1)
  desk.key_twice("b1", [("PAPER ann", "PAPER ann")])
  desk.key_twice("b2", [("PAPER ann", "PAPER ann")])
  desk.accept(["VOID b2: a copy"])
  expect desk.send("CHECK b1") == "ERR exists: batch b1 has been checked already"

  desk.seat("carl")
  expect desk.send("CHECK b1") == "ERR denied: another clerk has to check batch b1"
  expect desk.send("CHECK b2") == "ERR missing: there's no batch b2 in the box"
  desk.accept(["BATCH b3 1"])
  expect desk.send("CHECK b2") == "ERR phase: END or CANCEL batch b3 first"
  desk.accept(["CANCEL", "SEAL 1"])
  expect desk.send("CHECK b2") == "ERR phase: the box is sealed"
}

test "a check is keyed like a batch, with the batch's size as its hand count" {
  var desk = console.opened(1)
  desk.accept(["BATCH b1 2", "PAPER ann bob", "PAPER cy", "END b1"])
  desk.seat("cora")
  for (line, reply) in [
    ("CHECK B1", "OK key the 2 papers, and then write END b1"),
    ("PAPER di", "OK paper 1 of 2: di"),
    ("CANCEL", "OK dropped the draft of batch b1"),
    ("CHECK b1", "OK key the 2 papers, and then write END b1"),
    ("CHECK b1", "ERR phase: END or CANCEL batch b1 first"),
    ("PAPER ann", "OK paper 1 of 2: ann"),
    ("END b1", "ERR mismatch: you counted 2 and keyed 1"),
    ("PAPER cy", "OK paper 2 of 2: cy"),
    ("PAPER di", "OK paper 3 of 2: di"),
    ("END b1", "ERR mismatch: you counted 2 and keyed 3"),
    ("UNDO", "OK took back paper 3: di"),
    ("END b2", "ERR mismatch: you're keying batch b1"),
    ("END b1", "OK checked batch b1: 2 papers, 1 differing, 0 newly doubtful"),
    ("SEAL 2", "ERR phase: settle every paper in DIFFERENCES first"),
  ] {
    expect desk.send(line) == reply
  }

  expect desk.state.paper_count == 2
  expect desk.state.batches.get("b1")?.papers == some([:ranked([0, 1]), :ranked([2])])
  expect desk.state.checks.get("b1")?.papers == some([:ranked([0]), :ranked([2])])
}

test "the END of an overtaken check says so, ahead of its count" {
  var desk = console.opened(1)
  desk.accept(["BATCH b1 1", "PAPER ann", "END b1"])
  desk.seat("cora")
  desk.accept(["CHECK b1", "VOID b1: a copy"])
  expect desk.send("END b1") == "ERR missing: there's no batch b1 in the box"
}

test "a check leaves the first clerk's doubts alone, and adds the checker's" {
  var desk = console.opened(1)
  desk.key_twice("b1", [
    ("DOUBT: torn", "DOUBT: ripped"),
    ("DOUBT: faint", "PAPER bob"),
    ("PAPER ann", "DOUBT: two 1s"),
    ("PAPER ann", "DOUBT: signed"),
    ("PAPER di", "PAPER di"),
  ])
  expect desk.send("DOUBTS")
    == "  b1/1 torn\n  b1/2 faint\n  b1/3 two 1s\n  b1/4 signed\nOK 4 shown of 4 waiting"
  expect desk.send("REJECT b1/1: no mark") == "OK rejected b1/1: no mark; clerk's note: torn"
  expect desk.send("ACCEPT b1/3 cy: a 7") == "OK accepted b1/3 as cy: a 7; clerk's note: two 1s"
  desk.accept(["REJECT b1/2: no mark"])
  expect desk.send("SEAL 5") == "ERR phase: rule on every paper in DOUBTS first"
  desk.accept(["REJECT b1/4: it names the voter"])
  expect desk.send("SEAL 5") == "OK sealed the box: 5 papers, 2 valid, 3 rejected"
  expect desk.state.valid_rankings() == [[2], [3]]
}
