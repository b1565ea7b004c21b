// Batches that race each other or the seal, or that meet a failure.
import tasks
import server/scenarios
import ../main { with_server }
import ./clients { accept, open_box, send }

with scenarios

test "when two clerks enter the same batch at once, it goes in only once" {
  with_server(() => {
    open_box()
    for name in ["carl", "cora"] { accept(name, ["BATCH b1 2", "PAPER ann", "PAPER bob"]) }
    replies = simulate(only: [], () => tasks.map(["carl", "cora"], name => send(name, "END b1")))
    expect replies.sorted() == [
      "ERR exists: batch b1 has been entered already",
      "OK entered batch b1: 2 papers, 0 doubtful",
    ]
    expect send("observer", "STATUS").contains("Papers in the box: 2\n")
  })
}

test "a batch that can't be saved stays on the clerk's desk, to try again" {
  with_server(() => {
    open_box()
    accept("carl", ["BATCH b1 1", "PAPER ann"])
    scenarios.set_disk_fault(:full)
    expect send("carl", "END b1").starts_with("ERR down: ")
    expect send("observer", "STATUS").contains("Papers in the box: 0\n")
    scenarios.set_disk_fault(:ok)
    expect send("carl", "END b1") == "OK entered batch b1: 1 paper, 0 doubtful"
  })
}

test "whatever fails, a batch is saved whole or not at all, and a confirmed one is kept" {
  with_server(() => {
    open_box()
    accept("carl", ["BATCH b1 2", "PAPER ann", "DOUBT: blank"])
    reply = simulate(() => send("carl", "END b1"))

    status = send("observer", "STATUS")
    was_saved = status.contains("Papers in the box: 2\n")
    expect was_saved or (status.contains("Papers in the box: 0\n") and not reply.starts_with("OK"))
    expect was_saved == send("observer", "RECORD").contains("carl entered batch b1")
    if reply == "ERR down: that wasn't saved" { expect not was_saved }
  })
}

test "a batch that races the seal either stops it or stays out" {
  with_server(() => {
    open_box()
    accept("carl", ["BATCH b1 1", "PAPER ann", "END b1", "BATCH b2 1", "PAPER bob"])
    (ended, sealed) = simulate(
      only: [],
      () => tasks.all(() => send("carl", "END b2"), () => send("olga", "SEAL 1")),
    )
    if sealed.starts_with("OK") {
      expect ended == "ERR phase: the box is sealed"
    } else {
      expect sealed == "ERR mismatch: you expected 1 and the box holds 2"
      expect ended.starts_with("OK")
    }
  })
}
