// A batch's second keying, from start to finish, and then in races and failures.
import tasks
import server/scenarios { close, start }
import ../main { with_server }
import ./clients { accept, count_a_round, expect_replies, open_box, receive, send, sign_in }

with scenarios

fn enter_a_batch_that_needs_a_check() {
  for name in ["olga", "cleo"] { sign_in(name) }
  expect send("olga", "CHECKS required") == "OK made checks required"
  open_box()
  accept("carl", ["BATCH b1 6", "PAPER ann bob", "PAPER ann bob", "PAPER ann", "PAPER bob"])
  accept("carl", ["DOUBT: smudged", "PAPER cy ann", "END b1"])
  accept("olga", ["ACCEPT b1/5 ann: a clear 1"])
  expect_replies([
    ("olga", "CHECKS optional", "ERR phase: the box is open"),
    ("olga", "SEAL 6", "ERR phase: have every batch in BATCHES checked first"),
    ("carl", "CHECK b1", "ERR denied: another clerk has to check batch b1"),
    ("olga", "CHECK b1", "ERR denied: only clerk logins may use CHECK"),
    ("cora", "CHECK b9", "ERR missing: there's no batch b9 in the box"),
  ])
  expect send("observer", "BATCHES").contains("b1          6  carl   -\n")
  expect send("observer", "RECORD").contains("Z olga made checks required\n")
}

fn check_it_twice_at_once() {
  checked = "checked batch b1: 6 papers, 3 differing, 1 newly doubtful"
  accept("watcher", ["WATCH"])
  for name in ["cora", "cleo"] { accept(name, ["CHECK b1"]) }
  accept("cora", ["PAPER ann bob", "PAPER bob ann", "DOUBT: two 1s", "PAPER bob cy", "PAPER bob"])
  expect_replies([
    ("cora", "END b1", "ERR mismatch: you counted 6 and keyed 5"),
    ("cora", "LOGIN clerk cleo-0123456789abcdef", "ERR phase: END or CANCEL batch b1 first"),
    ("cora", "BATCH b2 1", "ERR phase: END or CANCEL batch b1 first"),
  ])
  accept("cora", ["PAPER ann", "UNDO", "PAPER cy"])
  expect send("cora", "END b1") == "OK {checked}"
  expect send("observer", "RECORD").ends_with("Z cora {checked}\nOK end of the record")
  expect receive("watcher").ends_with("Z cora {checked}\n")

  accept("cleo", List.filled(6, "PAPER ann"))
  expect send("cleo", "END b1") == "ERR exists: batch b1 has been checked already"
  accept("cleo", ["CANCEL"])
}

fn read_what_the_check_found() {
  expect send("olga", "DIFFERENCES") == """
      b1/2 first: ann bob; second: bob ann
      b1/4 first: bob; second: bob cy
      b1/6 first: cy ann; second: cy
    OK 3 shown of 3 waiting
    """
  for name in ["carl", "cora", "observer"] {
    expect send(name, "DIFFERENCES") == "ERR denied: only officer logins may use DIFFERENCES"
  }

  expect send("observer", "DOUBTS") == "  b1/3 two 1s\nOK 1 shown of 1 waiting"
  expect send("observer", "BATCHES").contains("b1          6  carl   cora\n")
  expect send("observer", "STATUS").ends_with("""
      Papers in the box: 6
      Doubtful papers: 1 ruled on, 1 waiting
      Batches checked: 1 of 1, required
      Differences: 0 settled, 3 waiting
    OK the box is open
    """)
}

fn settle_what_the_check_found() {
  for id in ["b1/1", "b1/3", "b1/5"] {
    expect send("olga", "SETTLE {id} first: why not") == "ERR missing: {id} isn't a difference"
  }

  for (line, reply) in [
    ("ACCEPT b1/1 bob: why not", "ERR missing: b1/1 isn't a doubtful paper"),
    ("REJECT b1/2: torn", "OK rejected b1/2: torn"),
    ("SETTLE b1/2 second: looked again", "OK settled b1/2 for the second keying: looked again"),
    ("SETTLE b1/4 first: a stray mark", "OK settled b1/4 for the first keying: a stray mark"),
    ("REJECT b1/3: no first choice", "OK rejected b1/3: no first choice; clerk's note: two 1s"),
    ("SEAL 6", "ERR phase: settle every paper in DIFFERENCES first"),
    ("ACCEPT b1/6 cy bob: the 2 is by Bob", "OK accepted b1/6 as cy bob: the 2 is by Bob"),
  ] {
    expect send("olga", line) == reply
  }

  status = send("observer", "STATUS")
  expect status.contains("Doubtful papers: 2 ruled on, 0 waiting\n")
  expect status.contains("Differences: 3 settled, 0 waiting\n")
}

fn read_it_back_after_a_restart() {
  start([])
  for name in ["olga", "carl", "cora", "cleo"] {
    close(name)
    sign_in(name)
  }

  shown = """
      1. ann bob
      2. ann bob
      2. check, second stands: bob ann
      3. ann
      3. check, rejected: doubtful: two 1s
      4. bob
      4. check, first stands: bob cy
      5. doubtful, accepted as ann: smudged
      6. cy ann
      6. check, accepted as cy bob: cy
    OK batch b1, entered by carl, is in the box
    """
  expect send("olga", "SHOW b1") == shown
  expect send("carl", "SHOW b1")
    == shown.lines().filter(line => not line.contains("check")).join("\n")
  expect send("cora", "SHOW b1") == "ERR denied: batch b1 is another clerk's"
}

fn void_a_checked_batch() {
  accept("cora", ["BATCH b2 2", "PAPER ann", "PAPER bob", "END b2"])
  accept("carl", ["CHECK b2", "PAPER cy", "DOUBT: faint", "END b2"])
  accept("olga", ["VOID b2: wrong pile"])
  expect_replies([
    ("olga", "DIFFERENCES", "OK 0 shown of 0 waiting"),
    ("olga", "DOUBTS", "OK 0 shown of 0 waiting"),
    ("cleo", "CHECK b2", "ERR missing: there's no batch b2 in the box"),
  ])
  expect send("olga", "SHOW b2")
    .starts_with("  1. ann\n  1. check: cy\n  2. bob\n  2. check: doubtful: faint\nOK")
}

test "a batch is keyed twice, and counted as the officer settles it" {
  with_server(() => {
    enter_a_batch_that_needs_a_check()
    check_it_twice_at_once()
    read_what_the_check_found()
    settle_what_the_check_found()
    read_it_back_after_a_restart()
    void_a_checked_batch()
    expect send("olga", "SEAL 6") == "OK sealed the box: 6 papers, 5 valid, 1 rejected"
    expect send("olga", "SETTLE b1/2 first: late") == "ERR phase: the box is sealed"

    first = count_a_round()
    expect first.contains("The quota is 3.00000: 5 valid")
    for row in ["Ann 0.00000 +2.00000", "Bob 0.00000 +2.00000", "Cy 0.00000 +1.00000"] {
      expect first.contains(row)
    }

    second = count_a_round()
    expect second.starts_with("ROUND 2: exclusion of Cy")
    expect second.contains("Bob 2.00000 +1.00000 3.00000 elected")
  })
}

// Carl has entered b1, and Cora has keyed another ranking for its paper but not ended her check.
fn begin_a_check() {
  open_box()
  accept("carl", ["BATCH b1 1", "PAPER ann", "END b1"])
  accept("cora", ["CHECK b1", "PAPER bob"])
}

const one_difference = "OK checked batch b1: 1 paper, 1 differing, 0 newly doubtful"

test "a check that has been overtaken is told why, whether or not its count is right" {
  (name, lines, refusal) = each(
    ("olga", "SEAL 1", "ERR phase: the box is sealed"),
    ("olga", "VOID b1: a copy", "ERR missing: there's no batch b1 in the box"),
    ("cleo", "CHECK b1\nPAPER ann\nEND b1", "ERR exists: batch b1 has been checked already"),
  )
  with_server(() => {
    begin_a_check()
    sign_in("cleo")
    accept(name, [lines])
    expect send("cora", "END b1") == refusal
    accept("cora", ["UNDO"])
    expect send("cora", "END b1") == refusal
    expect send("observer", "STATUS").contains("Differences: 0 settled, 0 waiting\n")
  })
}

test "when two clerks end a check of one batch at once, only one is saved" {
  with_server(() => {
    begin_a_check()
    sign_in("cleo")
    accept("cleo", ["CHECK b1", "PAPER cy"])
    replies = simulate(only: [], () => tasks.map(["cora", "cleo"], name => send(name, "END b1")))
    expect replies.sorted() == ["ERR exists: batch b1 has been checked already", one_difference]
    second = if replies[0] == one_difference { "bob" } else { "cy" }
    expect send("olga", "DIFFERENCES").starts_with("  b1/1 first: ann; second: {second}\n")
  })
}

test "a check that races the seal either stops it or stays out" {
  with_server(() => {
    begin_a_check()
    (ended, sealed) = simulate(
      only: [],
      () => tasks.all(() => send("cora", "END b1"), () => send("olga", "SEAL 1")),
    )
    if sealed.starts_with("OK") {
      expect ended == "ERR phase: the box is sealed"
    } else {
      expect sealed == "ERR phase: settle every paper in DIFFERENCES first"
      expect ended == one_difference
    }
  })
}

test "a check that races a void is voided too, or stays out" {
  with_server(() => {
    begin_a_check()
    (ended, voided) = simulate(
      only: [],
      () => tasks.all(() => send("cora", "END b1"), () => send("olga", "VOID b1: a copy")),
    )
    expect voided.starts_with("OK")
    was_saved = send("olga", "SHOW b1").contains("1. check: bob\n")
    expect ended
      == if was_saved { one_difference } else { "ERR missing: there's no batch b1 in the box" }
    expect send("observer", "STATUS")
      .contains("0 of 0, optional\n  Differences: 0 settled, 0 waiting")
  })
}

test "whatever fails, a check is saved with its differences or not at all, and a confirmed one is kept" {
  with_server(() => {
    begin_a_check()
    reply = simulate(() => send("cora", "END b1"))

    status = send("observer", "STATUS")
    was_saved = send("observer", "RECORD").contains("cora checked batch b1")
    saved = if was_saved { 1 } else { 0 }
    expect status.contains(
      "checked: {saved} of 1, optional\n  Differences: 0 settled, {saved} waiting"
    )
    expect was_saved or not reply.starts_with("OK")
    if reply == "ERR down: that wasn't saved" { expect not was_saved }
  })
}
