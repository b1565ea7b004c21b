// These tests run the real main on a simulated network, disk and clock.
import tasks
import server/scenarios { checkpoint, close, power_loss, start }
import ./commands
import ./console
import ./papers { Side }
import ./scenes/clients { accept, open_box, receive, send, sign_in }

with scenarios

pub fn with_server(scenario: fn()) {
  scenarios.run(
    main,
    settings: [
      "--listen",
      "127.0.0.1:8090",
      "OFFICERS=olga:olga-0123456789abcdef",
      "CLERKS=carl:carl-0123456789abcdef,cora:cora-0123456789abcdef,cleo:cleo-0123456789abcdef",
    ],
    scenario,
  )
}

test "a candidate is kept through a power failure, and the record says who added them" {
  with_server(() => {
    sign_in("olga")
    expect send("olga", "CANDIDATE Ann: Ann Okafor") == "OK added candidate ann: Ann Okafor"
    close("olga")
    power_loss()
    start([])
    sign_in("olga")
    expect send("olga", "candidate ann: Ann Other") == "ERR exists: there's already a candidate ann"

    record = send("observer", "RECORD")
    expect record.starts_with("  #1 20")
    expect record.ends_with("Z olga added candidate ann: Ann Okafor\nOK end of the record")
  })
}

test "the server won't start if the officer's token is a clerk's too" {
  with_server(() => {
    scenarios.send_sigterm()
    since = checkpoint()
    start(["CLERKS=carl:olga-0123456789abcdef"])
    expect since.exit_codes() == [2]
  })
}

test "a shutdown doesn't wait for a watcher, or for someone who has quit but not hung up" {
  with_server(() => {
    expect send("observer", each("WATCH", "QUIT")).starts_with("OK")
    since = checkpoint()
    scenarios.send_sigterm()
    expect since.exit_codes() == [0]
    expect checkpoint().at - since.at < 1_000
  })
}

const no_result_yet = "ERR phase: the count isn't complete"

const executive_result = console.indented("""
  RESULT: Executive, 2 seats
  Papers: 17, 16 valid, 1 rejected. Quota: 6.

  Candidate      Round 1  Round 2  Round 3
  Ann               8.00     6.00     6.00  elected in round 1
  Bob               3.00     4.25     6.25  elected in round 3
  Cy                3.00     3.50     3.50  not elected
  Di                2.00     2.00     0.00  excluded in round 3
  Exhausted         0.00     0.25     0.25
  Rounding loss     0.00     0.00     0.00
  Valid vote       16.00    16.00    16.00

  The count is complete. Elected: Ann and Bob.
  """)
  + "OK result after 3 rounds"

// Stops with one round to go. There's no result at any stage on the way.
fn nearly_count_the_executive() {
  for name in ["olga", "carl"] { sign_in(name) }
  setup = commands.setup(2, "Executive", commands.named(["Ann", "Bob", "Cy", "Di"]))
  papers = [(5, "ann bob"), (2, "ann cy"), (1, "ann"), (3, "bob"), (3, "cy"), (2, "di bob")]
    .map(((size, ranking)) => "PAPER {ranking}\n".repeat(size))
    .join("")
  for (name, lines) in [
    ("olga", "HELP"),
    ("olga", setup.join("\n")),
    ("olga", "OPEN"),
    ("carl", "BATCH b1 17\n{papers}DOUBT: blank\nEND b1"),
    ("olga", "REJECT b1/17: blank\nSEAL 17"),
    ("olga", "COUNT"),
    ("olga", "COUNT"),
  ] {
    accept(name, [lines])
    for asker in ["observer", "carl", "olga"] { expect send(asker, "RESULT") == no_result_yet }
  }
}

test "once the count is complete, everyone gets the same result sheet, and it changes nothing" {
  with_server(() => {
    nearly_count_the_executive()
    accept("olga", ["COUNT"])
    accept("watcher", ["WATCH"])
    record = send("observer", "RECORD")
    for name in ["observer", "carl", "olga"] { expect send(name, "RESULT") == executive_result }
    expect send("observer", "RESULT 2") == "ERR usage: write RESULT"
    expect send("observer", "RECORD") == record
    expect receive("watcher") == ""
    expect send("observer", "SHEET 2").contains("Bob             3.00000  +1.25000   4.25000\n")
    expect send("observer", "HELP").contains("\n  RESULT  ")

    start([])
    expect send("latecomer", "RESULT") == executive_result
  })
}

test "those who ask for the result as the last round is counted get all of it or none" {
  with_server(() => {
    nearly_count_the_executive()
    replies = simulate(only: [], () => tasks.map(["observer", "olga", "carl"], name => {
      send(name, if name == "olga" { "COUNT\nRESULT" } else { "RESULT" })
    }))

    expect replies[1].ends_with("OK counted round 3\n{executive_result}")
    for reply in [replies[0], replies[2]] {
      expect reply == executive_result or reply == no_result_yet
    }
  })
}

test "the result sheet counts the box as it was sealed, and gives the drawing of lots" {
  with_server(() => {
    open_box()
    accept("carl", commands.batch("b1", ["ann", "ann", "bob ann", "cy", "cy"]))
    accept("carl", commands.batch("b2", ["bob"]))
    accept("cora", commands.check("b1", ["ann", "ann", "bob ann", "cy", "bob"]))
    accept("olga", ["REJECT b1/5: torn", "VOID b2: twice", "SEAL 5", "COUNT"])
    expect send("observer", "RESULT") == no_result_yet

    accept("olga", ["LOT bob: a hat"])
    expect send("observer", "RESULT")
      == console.indented("""
        RESULT: Chair, 1 seat
        Papers: 5, 4 valid, 1 rejected. Quota: 3.

        Candidate      Round 1  Round 2
        Ann               2.00     3.00  elected in round 2
        Bob               1.00     0.00  excluded in round 2
        Cy                1.00     1.00  not elected
        Exhausted         0.00     0.00
        Rounding loss     0.00     0.00
        Valid vote        4.00     4.00

        Round 2: Bob was drawn by lot: a hat
        The count is complete. Elected: Ann.
        """)
        + "OK result after 2 rounds"
  })
}

// With so few labels and places, steps often name the same paper. "b1" is a prefix of "b10".
type Label = b1 | b10 | b2
type Marked = ann | bob | cy
type Place = Int where 1 <= it <= 3
type Slips = List<Marked?> where 1 <= it.size <= 3  // A doubtful paper is none.

type Step =
  | enter(Label, Slips)
  | check(Label, Slips)  // The slips are repeated, or cut short, to fit the batch.
  | rule(Label, Place, Marked?)
  | settle(Label, Place, Side)
  | void(Label)
  | lose_power

type Steps = List<Step> where it.size <= 18

type Fate = keyed(Marked) | waiting | accepted(Marked) | rejected

// `difference` has the two keyings, if they're different rankings.
data Slip { label: Label, place: Int, fate: Fate, difference: (Marked, Marked)? = none }

// A plain list of the papers in the box, written from NOTES.md.
type PlainBox { slips: List<Slip> = [], used: List<Label> = [], checked: List<Label> = [] }

fn PlainBox.size_of(self, label: Label) -> Size { @slips.count(slip => slip.label == label) }

// Returns whether the step is allowed.
fn PlainBox.apply(edit self, step: Step) -> Bool {
  match step {
    :enter(label, slips) => {
      if @used.has(label) { return false }
      @used.push(label)
      for at, marked in slips {
        fate: Fate = if marked is some(first) { :keyed(first) } else { :waiting }
        @slips.push(Slip { label, place: at + 1, fate })
      }
    }
    :check(label, slips) => {
      if @size_of(label) == 0 or @checked.has(label) { return false }
      @checked.push(label)
      for edit slip in @slips {
        second = slips[(slip.place - 1) % slips.size]
        if slip.label == label and slip.fate is :keyed(first) and second != some(first) {
          slip.fate = :waiting
          slip.difference = second.map(other => (first, other))
        }
      }
    }
    :settle(label, place, side) => {
      at = @slips.find_where(slip => slip.label == label and slip.place == place) else return false
      (first, second) = @slips[at].difference else return false
      @slips[at].fate = :accepted(if side is :first { first } else { second })
    }
    :rule(label, place, marked) => {
      at = @slips.find_where(slip => slip.label == label and slip.place == place) else return false
      if @slips[at].fate is :keyed(_) { return false }
      @slips[at].fate = if marked is some(first) { :accepted(first) } else { :rejected }
    }
    :void(label) => {
      if not @slips.any(slip => slip.label == label) { return false }
      @slips.retain(slip => slip.label != label)
      @checked.retain(other => other != label)
    }
    :lose_power => {}
  }

  true
}

fn PlainBox.votes(self, marked: Marked) -> Int {
  @slips.count(slip => slip.fate == :keyed(marked) or slip.fate == :accepted(marked))
}

fn key_slips(slips: [Marked?]) -> Text {
  keyed: List<Text> =
    slips.map(marked => if marked is some(first) { "PAPER {first.name}" } else { "DOUBT: torn" })

  keyed.join("\n")
}

// Returns whether the server accepted the step.
fn play(plain: PlainBox, step: Step) -> Bool {
  reply = match step {
    :enter(label, slips) =>
      send("carl", "BATCH {label.name} {slips.size}\n{key_slips(slips)}\nEND {label.name}")
    :check(label, slips) => {
      fitted = List.filled_by(plain.size_of(label), at => slips[at % slips.size])
      send("cora", "CHECK {label.name}\n{key_slips(fitted)}\nEND {label.name}")
    }
    :settle(label, place, side) => send("olga", "SETTLE {label.name}/{place} {side.name}: clear")
    :rule(label, place, some(first)) =>
      send("olga", "ACCEPT {label.name}/{place} {first.name}: clear")
    :rule(label, place, none) => send("olga", "REJECT {label.name}/{place}: unclear")
    :void(label) => send("olga", "VOID {label.name}: a copy")
    :lose_power => {
      for name in ["olga", "carl", "cora"] { close(name) }
      power_loss()
      start([])
      for name in ["olga", "carl", "cora"] { sign_in(name) }
      return true
    }
  }

  expect not reply.contains("ERR down")  // That's how a broken rule of the saved election shows.
  not reply.contains("ERR")
}

fn play_both(edit plain: PlainBox, step: Step) {
  was_accepted = play(plain, step)
  expect was_accepted == plain.apply(step)
  waiting: List<Text> = plain.slips.filter(slip => slip.fate is :waiting).map(slip => {
    id = "  {slip.label.name}/{slip.place}"
    (first, second) = slip.difference else return "{id} torn"
    "{id} first: {first.name}; second: {second.name}"
  })

  expect send("olga", "DOUBTS\nDIFFERENCES")
      .lines()
      .filter(line => line.starts_with("  "))
      .map(line => "{line}")
      .sorted()
    == waiting.sorted()

  differences = plain.slips.filter(slip => slip.difference is not none)
  unsettled = differences.count(slip => slip.fate is :waiting)
  status = send("olga", "STATUS")
  expect status.contains("Batches checked: {plain.checked.size} of ")
  expect status.contains("Differences: {differences.size - unsettled} settled, {unsettled} waiting")
}

test "whatever is keyed, checked, decided and voided, the first sheet counts what a plain list does" (
  keyed_twice: List<(Label, Slips, Slips)>,
  steps: Steps,
  last_ruling: Marked?,
  last_side: Side?,
) {
  with_server(() => {
    open_box()
    var plain = PlainBox {}

    // Steps alone seldom leave a difference in the box.
    for (label, first, second) in keyed_twice.first_items(2) {
      play_both(edit plain, :enter(label, first))
      play_both(edit plain, :check(label, second))
    }

    for step in steps { play_both(edit plain, step) }

    for slip in plain.slips.filter(slip => slip.fate is :waiting) {
      has_doubts = plain.slips.any(other => other.fate is :waiting and other.difference is none)
      expect send("olga", "SEAL {plain.slips.size}")
        == if has_doubts {
          "ERR phase: rule on every paper in DOUBTS first"
        } else {
          "ERR phase: settle every paper in DIFFERENCES first"
        }

      if slip.difference is not none and last_side is some(side) {
        play_both(edit plain, :settle(slip.label, slip.place, side))
      } else {
        play_both(edit plain, :rule(slip.label, slip.place, last_ruling))
      }
    }

    valid = Marked.all.sum(marked => plain.votes(marked))
    expect send("olga", "SEAL {plain.slips.size}").starts_with("OK") == (valid > 0)
    if valid == 0 { return }

    rows = send("olga", "COUNT").lower_ascii().lines().map(line => line.words().list().join(" "))
    expect rows.any(row => row.starts_with("valid vote 0.00000 +{valid}.00000 {valid}.00000"))
    for marked in Marked.all {
      votes = plain.votes(marked)
      change: Text = if votes > 0 { " +{votes}.00000" } else { "" }
      expect rows.any(row => row.starts_with("{marked.name} 0.00000{change} {votes}.00000"))
    }
  })
}
