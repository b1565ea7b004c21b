import ./count
import ./papers { Ranking }

const slate: List<Candidate> = [
  Candidate { code: "ann", name: "Ann Okafor" },
  Candidate { code: "bob", name: "Bob Díaz" },
  Candidate { code: "cy", name: "Cy" },
  Candidate { code: "di", name: "Di" },
]

// Returns the sheet of each round. `draws` has an item for each round after the first.
fn sheets(seats: terms.Seats, rankings: [Ranking], draws: [Size?]) -> List<Text> {
  var (running, first) = count.start(rankings, slate.size, seats)
  var printed: List<Text> = [sheet_lines(first, none, slate).join("\n")]
  for drawn in draws {
    sheet = running.advance(drawn) catch _ { panic("the count halted") }
    how: Remark? = if drawn is none { none } else { "from a hat" }
    printed.push(sheet_lines(sheet, how, slate).join("\n"))
  }

  printed
}

test "a surplus sheet shows all of its arithmetic" {
  rankings = List.filled(5, Ranking([0, 1])) + [[0, 2], [0], [1], [2], [2], [3], [3]]
  printed = sheets(2, rankings, [none])
  expect printed[0].contains(
    "The quota is 5.00000: 12 valid / (2 to elect + 1), rounded down, plus 1."
  )
  expect printed[0].ends_with(
    "Ann Okafor is elected, having reached the quota.\nNext: the surplus of Ann Okafor."
  )
  expect printed[0].contains("Valid vote     0.00000  +12.00000  12.00000\n")
  expect printed[1] == """
    ROUND 2: surplus of Ann Okafor
    Ann Okafor has the largest surplus.
    Ann Okafor keeps the quota of 5.00000, and passes on 2.00000.
    Each paper's value is multiplied by 2.00000 / 7.00000, and cut to five places.

    Candidate        Before    Change     Total
    Ann Okafor      7.00000  -2.00000   5.00000  elected in round 1
    Bob Díaz        1.00000  +1.42855   2.42855
    Cy              2.00000  +0.28571   2.28571
    Di              2.00000             2.00000
    Exhausted       0.00000  +0.28571   0.28571
    Rounding loss   0.00000  +0.00003   0.00003
    Valid vote     12.00000            12.00000

    Moved to   Papers  Old value  New value    Votes
    Bob Díaz        5    1.00000    0.28571  1.42855
    Cy              1    1.00000    0.28571  0.28571
    Exhausted       1    1.00000    0.28571  0.28571

    Next: the exclusion of Di.
    """
}

test "a sheet says how its tie was broken, and the last one declares the result" {
  rankings: List<Ranking> = [[0], [0], [0], [1], [1], [2, 1], [3, 2]]
  printed = sheets(1, rankings, [3, none, none])
  expect printed[0].ends_with("STOPPED for lots. The officer draws who is excluded, from: cy, di.")
  expect printed[1].contains("Cy and Di were level in every round, and Di was drawn by lot.\n")
  expect printed[1].contains("The drawing of lots: from a hat\n")
  expect printed[2].contains(
    "Bob Díaz and Cy tie for the fewest votes. Looking back, Cy had fewer in round 1."
  )
  expect printed[3].contains("Ann Okafor is elected, as no more candidates remain than seats.")
  expect printed[3].ends_with("The count is complete. Elected: Ann Okafor.")
}

test "a tie of three is narrowed a round at a time" {
  chosen = Choice { task: :exclusion, candidate: 2, grounds: :earlier_round(1, [1, 2, 3]) }
  expect grounds(chosen, slate)
    == "Bob Díaz, Cy and Di tie for the fewest votes. Going back a round at a time leaves Cy, in round 1."
}
