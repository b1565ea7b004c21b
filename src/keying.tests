import ./console

test "a clerk's slips are refused or taken back, and leave the rest of the batch alone" {
  var desk = console.opened(1)
  for (line, reply) in [
    ("PAPER ann", "ERR phase: begin with BATCH"),
    ("BATCH B1 2", "OK key the 2 papers, and then write END b1"),
    ("UNDO", "ERR missing: the batch has no papers yet"),
    ("PAPER  Di ann", "OK paper 1 of 2: di ann"),
    ("PAPER ann zed", "ERR missing: there's no candidate zed"),
    ("PAPER ann bob ann", "ERR usage: rank one or more candidates, each only once"),
    ("PAPER", "ERR usage: write PAPER code code ..."),
    ("END b1", "ERR mismatch: you counted 2 and keyed 1"),
    ("BATCH b2 1", "ERR phase: END or CANCEL batch b1 first"),
    ("DOUBT: blank", "OK paper 2 of 2: doubtful: blank"),
    ("PAPER cy", "OK paper 3 of 2: cy"),
    ("END b1", "ERR mismatch: you counted 2 and keyed 3"),
    ("UNDO", "OK took back paper 3: cy"),
    ("END b2", "ERR mismatch: you're keying batch b1"),
    ("END b1", "OK entered batch b1: 2 papers, 1 doubtful"),
    ("BATCH b1 2", "ERR exists: batch b1 has been entered already"),
    ("BATCH b2 1", "OK key the 1 paper, and then write END b2"),
    ("PAPER bob", "OK paper 1 of 1: bob"),
    ("CANCEL", "OK dropped the draft of batch b2"),
    ("END b2", "ERR phase: begin with BATCH"),
  ] {
    expect desk.send(line) == reply
  }

  expect desk.state.paper_count == 2
  expect desk.state.batches.get("b1")?.papers == some([:ranked([3, 0]), :doubtful("blank")])
}

test "no batch begins before the box is open" {
  var desk = console.after([])
  expect desk.send("BATCH b1 1") == "ERR phase: the box hasn't been opened"
}

test "a batch of the largest size isn't saved with a paper left over" {
  var desk = console.opened(1)
  expect desk.send("BATCH b1 1001") == "ERR full: a batch has at most 1000 papers"
  desk.accept(["BATCH b1 1000"])
  for _ in 0..1_001 { desk.accept(["PAPER ann"]) }
  expect desk.send("PAPER ann") == "ERR full: a batch has at most 1000 papers"
  expect desk.send("END b1") == "ERR mismatch: you counted 1000 and keyed 1001"
  desk.accept(["UNDO", "END b1"])
}
