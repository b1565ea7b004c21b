// These tests run the real main on a simulated network, disk and clock.
import tasks
import server/scenarios { checkpoint, close, power_loss, start }
import ./commands
import ./console
import ./papers { Side }
import ./protocol { Verb }
import ./scenes/clients {
  accept, count_a_round, expect_replies, open_box, receive, send, sign_in, without_times,
}

with scenarios

pub fn with_server(scenario: fn()) {
  scenarios.run(
    main,
    settings: [
      "--listen",
      "127.0.0.1:8090",
      "OFFICERS=olga:olga-0123456789abcdef",
      "CLERKS=carl:carl-0123456789abcdef,cora:cora-0123456789abcdef,cleo:cleo-0123456789abcdef",
    ],
    scenario,
  )
}

test "a candidate is kept through a power failure, and the record says who added them" {
  with_server(() => {
    sign_in("olga")
    expect send("olga", "CANDIDATE Ann: Ann Okafor") == "OK added candidate ann: Ann Okafor"
    close("olga")
    power_loss()
    start([])
    sign_in("olga")
    expect send("olga", "candidate ann: Ann Other") == "ERR exists: there's already a candidate ann"

    record = send("observer", "RECORD")
    expect record.starts_with("  #1 20")
    expect record.ends_with("Z olga added candidate ann: Ann Okafor\nOK end of the record")
  })
}

test "the server won't start if the officer's token is a clerk's too" {
  with_server(() => {
    scenarios.send_sigterm()
    since = checkpoint()
    start(["CLERKS=carl:olga-0123456789abcdef"])
    expect since.exit_codes() == [2]
  })
}

test "a shutdown doesn't wait for a watcher, or for someone who has quit but not hung up" {
  with_server(() => {
    expect send("observer", each("WATCH", "QUIT")).starts_with("OK")
    since = checkpoint()
    scenarios.send_sigterm()
    expect since.exit_codes() == [0]
    expect checkpoint().at - since.at < 1_000
  })
}

// Tries every verb as an observer, with each kind of argument.
fn pry() -> Text {
  var lines = List<Text>()
  for verb in Verb.all {
    if verb is :quit | :watch { continue }
    for argument in ["", "1", "1 1", "b1", "b2", "ann"] { lines.push("{verb.name} {argument}") }
  }

  send("observer", lines.join("\n"))
}

// Returns all that observers are sent up to the count, and then the first sheet. The first of the
// four rankings is in a batch that's voided.
fn seen_by_observers(rankings: [Str]) -> (Text, Text) {
  var seen = "", first_sheet = ""
  with_server(() => {
    seen.add(send("watcher", "WATCH 1"))
    open_box()
    papers = rankings.map(ranking => "PAPER {ranking}")
    for (name, lines) in [
      ("carl", "BATCH b1 2\n{papers[0]}\nDOUBT: torn\nEND b1"),
      ("cora", "BATCH b2 4\n{papers[1]}\nDOUBT: a tick\n{papers[2]}\n{papers[3]}"),
      ("cora", "END b2"),
      ("olga", "REJECT b1/2: torn\nVOID b1: a copy\nACCEPT b2/2 bob: clear"),
      ("olga", "SEAL 4"),
    ] {
      accept(name, [lines])
      seen.add(pry() + receive("watcher"))
    }

    accept("olga", ["COUNT"])
    first_sheet = send("observer", "SHEET")
  })

  (without_times(seen), first_sheet)
}

test "until the count, observers are sent the same whatever the ordinary papers say" {
  (seen, first_sheet) = seen_by_observers(["ann", "ann", "ann", "ann"])
  expect seen.contains("b2/2 a tick") and seen.contains("olga sealed the box: 4 papers, 4 valid")

  others = each(["cy bob ann", "bob", "cy ann", "ann cy bob"], ["bob", "cy bob", "cy", "cy ann"])
  (seen_there, first_sheet_there) = seen_by_observers(others)
  expect seen_there == seen
  expect first_sheet_there != first_sheet
}

fn enter_a_batch_that_needs_a_check() {
  for name in ["olga", "cleo"] { sign_in(name) }
  expect send("olga", "CHECKS required") == "OK made checks required"
  open_box()
  accept("carl", ["BATCH b1 6", "PAPER ann bob", "PAPER ann bob", "PAPER ann", "PAPER bob"])
  accept("carl", ["DOUBT: smudged", "PAPER cy ann", "END b1"])
  accept("olga", ["ACCEPT b1/5 ann: a clear 1"])
  expect_replies([
    ("olga", "CHECKS optional", "ERR phase: the box is open"),
    ("olga", "SEAL 6", "ERR phase: have every batch in BATCHES checked first"),
    ("carl", "CHECK b1", "ERR denied: another clerk has to check batch b1"),
    ("olga", "CHECK b1", "ERR denied: only clerk logins may use CHECK"),
    ("cora", "CHECK b9", "ERR missing: there's no batch b9 in the box"),
  ])
  expect send("observer", "BATCHES").contains("b1          6  carl   -\n")
  expect send("observer", "RECORD").contains("Z olga made checks required\n")
}

fn check_it_twice_at_once() {
  checked = "checked batch b1: 6 papers, 3 differing, 1 newly doubtful"
  accept("watcher", ["WATCH"])
  for name in ["cora", "cleo"] { accept(name, ["CHECK b1"]) }
  accept("cora", ["PAPER ann bob", "PAPER bob ann", "DOUBT: two 1s", "PAPER bob cy", "PAPER bob"])
  expect_replies([
    ("cora", "END b1", "ERR mismatch: you counted 6 and keyed 5"),
    ("cora", "LOGIN clerk cleo-0123456789abcdef", "ERR phase: END or CANCEL batch b1 first"),
    ("cora", "BATCH b2 1", "ERR phase: END or CANCEL batch b1 first"),
  ])
  accept("cora", ["PAPER ann", "UNDO", "PAPER cy"])
  expect send("cora", "END b1") == "OK {checked}"
  expect send("observer", "RECORD").ends_with("Z cora {checked}\nOK end of the record")
  expect receive("watcher").ends_with("Z cora {checked}\n")

  accept("cleo", List.filled(6, "PAPER ann"))
  expect send("cleo", "END b1") == "ERR exists: batch b1 has been checked already"
  accept("cleo", ["CANCEL"])
}

fn read_what_the_check_found() {
  expect send("olga", "DIFFERENCES") == """
      b1/2 first: ann bob; second: bob ann
      b1/4 first: bob; second: bob cy
      b1/6 first: cy ann; second: cy
    OK 3 shown of 3 waiting
    """
  for name in ["carl", "cora", "observer"] {
    expect send(name, "DIFFERENCES") == "ERR denied: only officer logins may use DIFFERENCES"
  }

  expect send("observer", "DOUBTS") == "  b1/3 two 1s\nOK 1 shown of 1 waiting"
  expect send("observer", "BATCHES").contains("b1          6  carl   cora\n")
  expect send("observer", "STATUS").ends_with("""
      Papers in the box: 6
      Doubtful papers: 1 ruled on, 1 waiting
      Batches checked: 1 of 1, required
      Differences: 0 settled, 3 waiting
    OK the box is open
    """)
}

fn settle_what_the_check_found() {
  for id in ["b1/1", "b1/3", "b1/5"] {
    expect send("olga", "SETTLE {id} first: why not") == "ERR missing: {id} isn't a difference"
  }

  for (line, reply) in [
    ("ACCEPT b1/1 bob: why not", "ERR missing: b1/1 isn't a doubtful paper"),
    ("REJECT b1/2: torn", "OK rejected b1/2: torn"),
    ("SETTLE b1/2 second: looked again", "OK settled b1/2 for the second keying: looked again"),
    ("SETTLE b1/4 first: a stray mark", "OK settled b1/4 for the first keying: a stray mark"),
    ("REJECT b1/3: no first choice", "OK rejected b1/3: no first choice; clerk's note: two 1s"),
    ("SEAL 6", "ERR phase: settle every paper in DIFFERENCES first"),
    ("ACCEPT b1/6 cy bob: the 2 is by Bob", "OK accepted b1/6 as cy bob: the 2 is by Bob"),
  ] {
    expect send("olga", line) == reply
  }

  status = send("observer", "STATUS")
  expect status.contains("Doubtful papers: 2 ruled on, 0 waiting\n")
  expect status.contains("Differences: 3 settled, 0 waiting\n")
}

fn read_it_back_after_a_restart() {
  start([])
  for name in ["olga", "carl", "cora", "cleo"] {
    close(name)
    sign_in(name)
  }

  shown = """
      1. ann bob
      2. ann bob
      2. check, second stands: bob ann
      3. ann
      3. check, rejected: doubtful: two 1s
      4. bob
      4. check, first stands: bob cy
      5. doubtful, accepted as ann: smudged
      6. cy ann
      6. check, accepted as cy bob: cy
    OK batch b1, entered by carl, is in the box
    """
  expect send("olga", "SHOW b1") == shown
  expect send("carl", "SHOW b1")
    == shown.lines().filter(line => not line.contains("check")).join("\n")
  expect send("cora", "SHOW b1") == "ERR denied: batch b1 is another clerk's"
}

fn void_a_checked_batch() {
  accept("cora", ["BATCH b2 2", "PAPER ann", "PAPER bob", "END b2"])
  accept("carl", ["CHECK b2", "PAPER cy", "DOUBT: faint", "END b2"])
  accept("olga", ["VOID b2: wrong pile"])
  expect_replies([
    ("olga", "DIFFERENCES", "OK 0 shown of 0 waiting"),
    ("olga", "DOUBTS", "OK 0 shown of 0 waiting"),
    ("cleo", "CHECK b2", "ERR missing: there's no batch b2 in the box"),
  ])
  expect send("olga", "SHOW b2")
    .starts_with("  1. ann\n  1. check: cy\n  2. bob\n  2. check: doubtful: faint\nOK")
}

test "a batch is keyed twice, and counted as the officer settles it" {
  with_server(() => {
    enter_a_batch_that_needs_a_check()
    check_it_twice_at_once()
    read_what_the_check_found()
    settle_what_the_check_found()
    read_it_back_after_a_restart()
    void_a_checked_batch()
    expect send("olga", "SEAL 6") == "OK sealed the box: 6 papers, 5 valid, 1 rejected"
    expect send("olga", "SETTLE b1/2 first: late") == "ERR phase: the box is sealed"

    first = count_a_round()
    expect first.contains("The quota is 3.00000: 5 valid")
    for row in ["Ann 0.00000 +2.00000", "Bob 0.00000 +2.00000", "Cy 0.00000 +1.00000"] {
      expect first.contains(row)
    }

    second = count_a_round()
    expect second.starts_with("ROUND 2: exclusion of Cy")
    expect second.contains("Bob 2.00000 +1.00000 3.00000 elected")
  })
}

// Returns all that two checkers and a watcher are sent up to the count, and then the first sheet.
fn seen_by_checkers(ranking: Str) -> (Text, Text) {
  var seen = "", first_sheet = ""
  with_server(() => {
    seen.add(send("watcher", "WATCH 1"))
    open_box()
    sign_in("cleo")
    for label in ["b1", "b2"] { accept("carl", commands.batch(label, [ranking])) }

    for (name, lines, ending) in [
      ("cora", "CHECK b1\nPAPER bob\nEND b1", "1 paper, 1 differing, 0 newly doubtful"),
      ("cleo", "CHECK b2\nPAPER cy", "OK paper 1 of 1: cy"),
      ("olga", "SEAL 2", "ERR phase: settle every paper in DIFFERENCES first"),
      ("olga", "SETTLE b1/1 first: as keyed\nSEAL 2", "2 papers, 2 valid, 0 rejected"),
      ("cleo", "END b2", "ERR phase: the box is sealed"),
    ] {
      reply = send(name, lines)
      expect reply.ends_with(ending)
      seen.add(reply + receive("watcher") + pry())
      for clerk in ["cora", "cleo"] {
        seen.add(send(clerk, "STATUS\nBATCHES\nDOUBTS\nDIFFERENCES\nRECORD\nSHOW b1\nSHOW b2"))
      }
    }

    expect send("observer", "STATUS").contains("Batches checked: 1 of 2, optional\n")
    first_sheet = count_a_round()
  })

  (without_times(seen), first_sheet)
}

test "until the count, checkers and observers are sent the same whatever the first clerk keyed" {
  (seen, first_sheet) = seen_by_checkers("ann")
  expect first_sheet.contains("Ann 0.00000 +2.00000 2.00000 elected")

  (seen_there, first_sheet_there) = seen_by_checkers("cy bob")
  expect seen_there == seen
  expect first_sheet_there.contains("Cy 0.00000 +2.00000 2.00000 elected")
}

// Carl has entered b1, and Cora has keyed another ranking for its paper but not ended her check.
fn begin_a_check() {
  open_box()
  accept("carl", ["BATCH b1 1", "PAPER ann", "END b1"])
  accept("cora", ["CHECK b1", "PAPER bob"])
}

const one_difference = "OK checked batch b1: 1 paper, 1 differing, 0 newly doubtful"

test "a check that has been overtaken is told why, whether or not its count is right" {
  (name, lines, refusal) = each(
    ("olga", "SEAL 1", "ERR phase: the box is sealed"),
    ("olga", "VOID b1: a copy", "ERR missing: there's no batch b1 in the box"),
    ("cleo", "CHECK b1\nPAPER ann\nEND b1", "ERR exists: batch b1 has been checked already"),
  )
  with_server(() => {
    begin_a_check()
    sign_in("cleo")
    accept(name, [lines])
    expect send("cora", "END b1") == refusal
    accept("cora", ["UNDO"])
    expect send("cora", "END b1") == refusal
    expect send("observer", "STATUS").contains("Differences: 0 settled, 0 waiting\n")
  })
}

test "when two clerks end a check of one batch at once, only one is saved" {
  with_server(() => {
    begin_a_check()
    sign_in("cleo")
    accept("cleo", ["CHECK b1", "PAPER cy"])
    replies = simulate(only: [], () => tasks.map(["cora", "cleo"], name => send(name, "END b1")))
    expect replies.sorted() == ["ERR exists: batch b1 has been checked already", one_difference]
    second = if replies[0] == one_difference { "bob" } else { "cy" }
    expect send("olga", "DIFFERENCES").starts_with("  b1/1 first: ann; second: {second}\n")
  })
}

test "a check that races the seal either stops it or stays out" {
  with_server(() => {
    begin_a_check()
    (ended, sealed) = simulate(
      only: [],
      () => tasks.all(() => send("cora", "END b1"), () => send("olga", "SEAL 1")),
    )
    if sealed.starts_with("OK") {
      expect ended == "ERR phase: the box is sealed"
    } else {
      expect sealed == "ERR phase: settle every paper in DIFFERENCES first"
      expect ended == one_difference
    }
  })
}

test "a check that races a void is voided too, or stays out" {
  with_server(() => {
    begin_a_check()
    (ended, voided) = simulate(
      only: [],
      () => tasks.all(() => send("cora", "END b1"), () => send("olga", "VOID b1: a copy")),
    )
    expect voided.starts_with("OK")
    was_saved = send("olga", "SHOW b1").contains("1. check: bob\n")
    expect ended
      == if was_saved { one_difference } else { "ERR missing: there's no batch b1 in the box" }
    expect send("observer", "STATUS")
      .contains("0 of 0, optional\n  Differences: 0 settled, 0 waiting")
  })
}

test "whatever fails, a check is saved with its differences or not at all, and a confirmed one is kept" {
  with_server(() => {
    begin_a_check()
    reply = simulate(() => send("cora", "END b1"))

    status = send("observer", "STATUS")
    was_saved = send("observer", "RECORD").contains("cora checked batch b1")
    saved = if was_saved { 1 } else { 0 }
    expect status.contains(
      "checked: {saved} of 1, optional\n  Differences: 0 settled, {saved} waiting"
    )
    expect was_saved or not reply.starts_with("OK")
    if reply == "ERR down: that wasn't saved" { expect not was_saved }
  })
}

const no_result_yet = "ERR phase: the count isn't complete"

const executive_result = console.indented("""
  RESULT: Executive, 2 seats
  Papers: 17, 16 valid, 1 rejected. Quota: 6.

  Candidate      Round 1  Round 2  Round 3
  Ann               8.00     6.00     6.00  elected in round 1
  Bob               3.00     4.25     6.25  elected in round 3
  Cy                3.00     3.50     3.50  not elected
  Di                2.00     2.00     0.00  excluded in round 3
  Exhausted         0.00     0.25     0.25
  Rounding loss     0.00     0.00     0.00
  Valid vote       16.00    16.00    16.00

  The count is complete. Elected: Ann and Bob.
  """)
  + "OK result after 3 rounds"

// Stops with one round to go. There's no result at any stage on the way.
fn nearly_count_the_executive() {
  for name in ["olga", "carl"] { sign_in(name) }
  setup = commands.setup(2, "Executive", commands.named(["Ann", "Bob", "Cy", "Di"]))
  papers = [(5, "ann bob"), (2, "ann cy"), (1, "ann"), (3, "bob"), (3, "cy"), (2, "di bob")]
    .map(((size, ranking)) => "PAPER {ranking}\n".repeat(size))
    .join("")
  for (name, lines) in [
    ("olga", "HELP"),
    ("olga", setup.join("\n")),
    ("olga", "OPEN"),
    ("carl", "BATCH b1 17\n{papers}DOUBT: blank\nEND b1"),
    ("olga", "REJECT b1/17: blank\nSEAL 17"),
    ("olga", "COUNT"),
    ("olga", "COUNT"),
  ] {
    accept(name, [lines])
    for asker in ["observer", "carl", "olga"] { expect send(asker, "RESULT") == no_result_yet }
  }
}

test "once the count is complete, everyone gets the same result sheet, and it changes nothing" {
  with_server(() => {
    nearly_count_the_executive()
    accept("olga", ["COUNT"])
    accept("watcher", ["WATCH"])
    record = send("observer", "RECORD")
    for name in ["observer", "carl", "olga"] { expect send(name, "RESULT") == executive_result }
    expect send("observer", "RESULT 2") == "ERR usage: write RESULT"
    expect send("observer", "RECORD") == record
    expect receive("watcher") == ""
    expect send("observer", "SHEET 2").contains("Bob             3.00000  +1.25000   4.25000\n")
    expect send("observer", "HELP").contains("\n  RESULT  ")

    start([])
    expect send("latecomer", "RESULT") == executive_result
  })
}

test "those who ask for the result as the last round is counted get all of it or none" {
  with_server(() => {
    nearly_count_the_executive()
    replies = simulate(only: [], () => tasks.map(["observer", "olga", "carl"], name => {
      send(name, if name == "olga" { "COUNT\nRESULT" } else { "RESULT" })
    }))

    expect replies[1].ends_with("OK counted round 3\n{executive_result}")
    for reply in [replies[0], replies[2]] {
      expect reply == executive_result or reply == no_result_yet
    }
  })
}

test "the result sheet counts the box as it was sealed, and gives the drawing of lots" {
  with_server(() => {
    open_box()
    accept("carl", commands.batch("b1", ["ann", "ann", "bob ann", "cy", "cy"]))
    accept("carl", commands.batch("b2", ["bob"]))
    accept("cora", commands.check("b1", ["ann", "ann", "bob ann", "cy", "bob"]))
    accept("olga", ["REJECT b1/5: torn", "VOID b2: twice", "SEAL 5", "COUNT"])
    expect send("observer", "RESULT") == no_result_yet

    accept("olga", ["LOT bob: a hat"])
    expect send("observer", "RESULT")
      == console.indented("""
        RESULT: Chair, 1 seat
        Papers: 5, 4 valid, 1 rejected. Quota: 3.

        Candidate      Round 1  Round 2
        Ann               2.00     3.00  elected in round 2
        Bob               1.00     0.00  excluded in round 2
        Cy                1.00     1.00  not elected
        Exhausted         0.00     0.00
        Rounding loss     0.00     0.00
        Valid vote        4.00     4.00

        Round 2: Bob was drawn by lot: a hat
        The count is complete. Elected: Ann.
        """)
        + "OK result after 2 rounds"
  })
}

// With so few labels and places, steps often name the same paper. "b1" is a prefix of "b10".
type Label = b1 | b10 | b2
type Marked = ann | bob | cy
type Place = Int where 1 <= it <= 3
type Slips = List<Marked?> where 1 <= it.size <= 3  // A doubtful paper is none.

type Step =
  | enter(Label, Slips)
  | check(Label, Slips)  // The slips are repeated, or cut short, to fit the batch.
  | rule(Label, Place, Marked?)
  | settle(Label, Place, Side)
  | void(Label)
  | lose_power

type Steps = List<Step> where it.size <= 18

type Fate = keyed(Marked) | waiting | accepted(Marked) | rejected

// `difference` has the two keyings, if they're different rankings.
data Slip { label: Label, place: Int, fate: Fate, difference: (Marked, Marked)? = none }

// A plain list of the papers in the box, written from NOTES.md.
type PlainBox { slips: List<Slip> = [], used: List<Label> = [], checked: List<Label> = [] }

fn PlainBox.size_of(self, label: Label) -> Size { @slips.count(slip => slip.label == label) }

// Returns whether the step is allowed.
fn PlainBox.apply(edit self, step: Step) -> Bool {
  match step {
    :enter(label, slips) => {
      if @used.has(label) { return false }
      @used.push(label)
      for at, marked in slips {
        fate: Fate = if marked is some(first) { :keyed(first) } else { :waiting }
        @slips.push(Slip { label, place: at + 1, fate })
      }
    }
    :check(label, slips) => {
      if @size_of(label) == 0 or @checked.has(label) { return false }
      @checked.push(label)
      for edit slip in @slips {
        second = slips[(slip.place - 1) % slips.size]
        if slip.label == label and slip.fate is :keyed(first) and second != some(first) {
          slip.fate = :waiting
          slip.difference = second.map(other => (first, other))
        }
      }
    }
    :settle(label, place, side) => {
      at = @slips.find_where(slip => slip.label == label and slip.place == place) else return false
      (first, second) = @slips[at].difference else return false
      @slips[at].fate = :accepted(if side is :first { first } else { second })
    }
    :rule(label, place, marked) => {
      at = @slips.find_where(slip => slip.label == label and slip.place == place) else return false
      if @slips[at].fate is :keyed(_) { return false }
      @slips[at].fate = if marked is some(first) { :accepted(first) } else { :rejected }
    }
    :void(label) => {
      if not @slips.any(slip => slip.label == label) { return false }
      @slips.retain(slip => slip.label != label)
      @checked.retain(other => other != label)
    }
    :lose_power => {}
  }

  true
}

fn PlainBox.votes(self, marked: Marked) -> Int {
  @slips.count(slip => slip.fate == :keyed(marked) or slip.fate == :accepted(marked))
}

fn key_slips(slips: [Marked?]) -> Text {
  keyed: List<Text> =
    slips.map(marked => if marked is some(first) { "PAPER {first.name}" } else { "DOUBT: torn" })

  keyed.join("\n")
}

// Returns whether the server accepted the step.
fn play(plain: PlainBox, step: Step) -> Bool {
  reply = match step {
    :enter(label, slips) =>
      send("carl", "BATCH {label.name} {slips.size}\n{key_slips(slips)}\nEND {label.name}")
    :check(label, slips) => {
      fitted = List.filled_by(plain.size_of(label), at => slips[at % slips.size])
      send("cora", "CHECK {label.name}\n{key_slips(fitted)}\nEND {label.name}")
    }
    :settle(label, place, side) => send("olga", "SETTLE {label.name}/{place} {side.name}: clear")
    :rule(label, place, some(first)) =>
      send("olga", "ACCEPT {label.name}/{place} {first.name}: clear")
    :rule(label, place, none) => send("olga", "REJECT {label.name}/{place}: unclear")
    :void(label) => send("olga", "VOID {label.name}: a copy")
    :lose_power => {
      for name in ["olga", "carl", "cora"] { close(name) }
      power_loss()
      start([])
      for name in ["olga", "carl", "cora"] { sign_in(name) }
      return true
    }
  }

  expect not reply.contains("ERR down")  // That's how a broken rule of the saved election shows.
  not reply.contains("ERR")
}

fn play_both(edit plain: PlainBox, step: Step) {
  was_accepted = play(plain, step)
  expect was_accepted == plain.apply(step)
  waiting: List<Text> = plain.slips.filter(slip => slip.fate is :waiting).map(slip => {
    id = "  {slip.label.name}/{slip.place}"
    (first, second) = slip.difference else return "{id} torn"
    "{id} first: {first.name}; second: {second.name}"
  })

  expect send("olga", "DOUBTS\nDIFFERENCES")
      .lines()
      .filter(line => line.starts_with("  "))
      .map(line => "{line}")
      .sorted()
    == waiting.sorted()

  differences = plain.slips.filter(slip => slip.difference is not none)
  unsettled = differences.count(slip => slip.fate is :waiting)
  status = send("olga", "STATUS")
  expect status.contains("Batches checked: {plain.checked.size} of ")
  expect status.contains("Differences: {differences.size - unsettled} settled, {unsettled} waiting")
}

test "whatever is keyed, checked, decided and voided, the first sheet counts what a plain list does" (
  keyed_twice: List<(Label, Slips, Slips)>,
  steps: Steps,
  last_ruling: Marked?,
  last_side: Side?,
) {
  with_server(() => {
    open_box()
    var plain = PlainBox {}

    // Steps alone seldom leave a difference in the box.
    for (label, first, second) in keyed_twice.first_items(2) {
      play_both(edit plain, :enter(label, first))
      play_both(edit plain, :check(label, second))
    }

    for step in steps { play_both(edit plain, step) }

    for slip in plain.slips.filter(slip => slip.fate is :waiting) {
      has_doubts = plain.slips.any(other => other.fate is :waiting and other.difference is none)
      expect send("olga", "SEAL {plain.slips.size}")
        == if has_doubts {
          "ERR phase: rule on every paper in DOUBTS first"
        } else {
          "ERR phase: settle every paper in DIFFERENCES first"
        }

      if slip.difference is not none and last_side is some(side) {
        play_both(edit plain, :settle(slip.label, slip.place, side))
      } else {
        play_both(edit plain, :rule(slip.label, slip.place, last_ruling))
      }
    }

    valid = Marked.all.sum(marked => plain.votes(marked))
    expect send("olga", "SEAL {plain.slips.size}").starts_with("OK") == (valid > 0)
    if valid == 0 { return }

    rows = send("olga", "COUNT").lower_ascii().lines().map(line => line.words().list().join(" "))
    expect rows.any(row => row.starts_with("valid vote 0.00000 +{valid}.00000 {valid}.00000"))
    for marked in Marked.all {
      votes = plain.votes(marked)
      change: Text = if votes > 0 { " +{votes}.00000" } else { "" }
      expect rows.any(row => row.starts_with("{marked.name} 0.00000{change} {votes}.00000"))
    }
  })
}
