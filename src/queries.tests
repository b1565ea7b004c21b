import random
import ./console
import ./rounds
import ./sheet { Bundle }

test "long lists come 200 lines at a time" {
  var desk = console.opened(1)
  for number in 100..=300 {
    desk.accept(["BATCH b{number} 1", "DOUBT: blank", "END b{number}"])
    desk.state.add_to_record(Event { at: Moment.epoch(), by: "carl", what: "entered b{number}" })
  }

  expect desk.send("DOUBTS").ends_with("b299/1 blank\nOK 200 shown of 201 waiting")
  expect desk.send("BATCHES").ends_with("b299        1  carl   -\nOK for more, write BATCHES b300")
  expect desk.send("BATCHES b300")
    .ends_with("Clerk  Checker\n  b300        1  carl   -\nOK 201 batches in the box")
  expect desk.send("RECORD").ends_with("entered b299\nOK for more, write RECORD 201")
  expect desk.send("RECORD 201")
    == "  #201 1970-01-01T00:00:00.000Z carl entered b300\nOK end of the record"
}

test "long working is left off the sheet, and comes in pages" {
  var desk = console.sealed(1, ["ann", "ann bob", "bob", "cy", "cy", "cy"])
  desk.accept(["COUNT"])
  expect desk.send("WORKING 1 3") == """
      Moved to  Papers  Old value  New value    Votes
      Cy             3    1.00000    1.00000  3.00000
    OK end of the working
    """

  var round = rounds.next_round(desk.state, none).round
  round.sheet.bundles = List.filled_by(201, at => Bundle { to: none, was: at, now: at, papers: 1 })
  desk.state.add_round(desk.state.latest_round(), round)
  expect desk.send("SHEET").contains("WORKING 2 lists the 201 bundles of papers that moved.")
  expect desk.send("WORKING 2").ends_with("0.00199\nOK for more, write WORKING 2 201")
  expect desk.send("WORKING 2 201").ends_with("0.00200\nOK end of the working")
  expect desk.send("WORKING 2 9223372036854775807").ends_with("Votes\nOK end of the working")
}

// Each of Wyn's papers has another second preference, and Wyn's surplus has been passed on.
fn after_a_surplus(paper_count: Int) -> console.Desk {
  others: List<Text> = List.filled_by(25, at => "c{at + 1}: c{at + 1}")
  rankings: List<Text> = List.filled_by(paper_count, at => "w c{at + 1}")
  var desk = console.sealed(2, rankings.map(ranking => ranking[..]), others + ["w: Wyn"])
  desk.accept(["COUNT", "COUNT"])
  desk
}

// Returns what a reply's working says of each bundle, less who got it.
fn bundles_in(reply: Str) -> List<Text> {
  rows = reply.lines().filter(line => line.starts_with("  c") and line.contains(" 1.00000 "))
  rows.map(row => row.words().list()[1..].join(" "))
}

test "a sheet lists up to 24 bundles, and leaves any more to WORKING" {
  var fits = after_a_surplus(24)
  expect bundles_in(fits.send("SHEET 2")) == List.filled(24, Text("1 1.00000 0.62500 0.62500"))

  var overflows = after_a_surplus(25)
  sheet = overflows.send("SHEET 2")
  expect bundles_in(sheet).is_empty()
  expect sheet.contains("  WORKING 2 lists the 25 bundles of papers that moved.\n")
  expect bundles_in(overflows.send("WORKING 2"))
    == List.filled(25, Text("1 1.00000 0.64000 0.64000"))
  expect overflows.send("WORKING 3") == "ERR missing: there's no such round, with 2 counted"
}

test "differences come 200 at a time, in the order of their batches and numbers" {
  var desk = console.opened(1)
  desk.key_twice("b2", [("PAPER cy", "PAPER di")])
  desk.key_twice("b10", List.filled(200, ("PAPER ann", "PAPER bob")))
  page = desk.send("DIFFERENCES")
  expect page.starts_with("  b10/1 first: ann; second: bob\n  b10/2 ")
  expect page.ends_with("b10/200 first: ann; second: bob\nOK 200 shown of 201 waiting")

  desk.accept(["SETTLE b10/7 first: as keyed"])
  expect desk.send("DIFFERENCES")
    .ends_with("b2/1 first: cy; second: di\nOK 200 shown of 200 waiting")
}

test "SHOW gives a check to the officer alone, and says what became of each paper that it raised" {
  var desk = console.opened(1)
  desk.key_twice("b1", [
    ("PAPER ann", "PAPER bob"),
    ("PAPER cy", "DOUBT: two 1s"),
    ("PAPER di", "PAPER di"),
    ("DOUBT: torn", "DOUBT: ripped"),
  ])
  (order, difference, doubt) = each(
    ("STATUS", ", waiting", ", waiting"),
    ("SETTLE b1/1 first: so", ", first stands", ", waiting"),
    ("SETTLE b1/1 second: so", ", second stands", ", waiting"),
    ("ACCEPT b1/1 ann: so", ", accepted as ann", ", waiting"),
    ("REJECT b1/1: so", ", rejected", ", waiting"),
    ("ACCEPT b1/2 di cy: so", ", waiting", ", accepted as di cy"),
    ("REJECT b1/2: so", ", waiting", ", rejected"),
    ("VOID b1: a copy", "", ""),
  )
  desk.accept([order])
  expect desk.send("SHOW b1") == "ERR denied: batch b1 is another clerk's"

  rest = if order.starts_with("VOID") {
    "  3. di\n  4. doubtful: torn\nOK batch b1, entered by carl, was voided"
  } else {
    "  3. di\n  4. doubtful, waiting: torn\nOK batch b1, entered by carl, is in the box"
  }

  desk.seat("carl")
  expect desk.send("SHOW b1") == "  1. ann\n  2. cy\n{rest}"
  desk.seat("olga")
  expect desk.send("SHOW b1")
    == "  1. ann\n  1. check{difference}: bob\n  2. cy\n  2. check{doubt}: doubtful: two 1s\n{rest}"
}

test "an uncontested election's result has one column" {
  var desk = console.after(["ELECTION 2: Auditors", "CANDIDATE ann: Ann", "CANDIDATE bob: Bob"])
  desk.accept(["OPEN", "BATCH b1 1", "PAPER ann", "END b1", "SEAL 1", "COUNT"])
  expect desk.send("RESULT")
    == console.indented("""
      RESULT: Auditors, 2 seats
      Papers: 1, 1 valid, 0 rejected. Quota: 1.

      Candidate      Round 1
      Ann               1.00  elected in round 1
      Bob               0.00  elected in round 1
      Exhausted         0.00
      Rounding loss     0.00
      Valid vote        1.00

      The count is complete. Elected: Ann and Bob.
      """)
      + "OK result after 1 round"
}

// Returns a desk whose count is complete, and the line that each drawing of lots should get.
fn count_at_random(edit rng: random.Rng) -> (console.Desk, List<Text>) {
  var names = ["Ann", "Bob", "Cy", "Di"], rankings = List<Text>()
  for _ in 0..=rng.below(20) {
    rng.shuffle(edit names)
    rankings.push(names[..=rng.below(4)].join(" "))
  }

  var desk = console.sealed(1 + rng.below(4), rankings.map(ranking => ranking[..]))
  var lots = List<Text>()
  loop {
    latest = desk.state.latest_round()?.sheet
    round = desk.state.rounds.size() + 1
    if latest?.next is some(:finished) { return (desk, lots) }

    expect desk.send("RESULT").starts_with("ERR phase")
    if latest?.next is some(:tied(_, tied)) {
      name = desk.state.slate()[tied[rng.below(tied.size)]].name
      desk.accept(["LOT {name} {round}: hat {lots.size}"])
      lots.push("  Round {round}: {name} was drawn by lot: hat {lots.size}")
    } else {
      desk.accept(["COUNT"])
    }
  }
}

// A printed row: its label, its figures without their points, and the words beside them.
data PrintedRow { label: Text = "", figures: List<Int> = [], words: Text = "" }

fn printed_table(reply: Str) -> List<PrintedRow> {
  reply.cut_text("\n  Candidate ").1?.lines()[1..8].map(line => {
    var row = PrintedRow {}
    for word in line.words() {
      if word.replace(".", "").to_int() is some(figure) and word.contains(".") {
        row.figures.push(figure)
      } else if row.figures.is_empty() {
        row.label.add("{word} ")
      } else {
        row.words.add("{word} ")
      }
    }

    row
  }) else panic("there's no table")
}

test "in 500 elections, the result sheet agrees with the rounds' own sheets, and adds up" {
  var rng = random.new(2027), with_cuts = 0, with_several_lots = 0
  for _ in 0..500 {
    var (desk, lots) = count_at_random(edit rng)
    reply = desk.send("RESULT")
    rows = printed_table(reply)
    counted = desk.state.rounds.size()
    expect rows.all(row => row.figures.size == counted)

    for at in 0..counted {
      exact =
        printed_table(desk.send("SHEET {at + 1}")).map(row => row.figures[row.figures.size - 1])
      shown = rows.map(row => row.figures[at])
      expect shown[..5] == exact[..5].map(figure => figure / 1_000)
      expect shown[..6].sum() == shown[6] and shown[6] * 1_000 == exact[6]
      if shown[5] != exact[5] / 1_000 { with_cuts += 1 }
    }

    last = desk.send("SHEET")
    expect rows.map(row => (row.label, row.words))
      == printed_table(last).map(row => (row.label, row.words))
    declaration = last.lines().last_items(2)[0]
    expect reply.contains("\n  \n{(lots + [declaration]).join("\n")}\nOK")
    if lots.size > 1 { with_several_lots += 1 }
  }

  // The elections have to reach the hard cases.
  expect with_cuts > 20 and with_several_lots > 20
}
