import ./sheet { Sheet }
import ./tally { Row, Tally }

// Returns the printed column of a round that ended on these amounts, in hundred-thousandths.
fn printed(totals: [Size], exhausted: Size, lost: Size) -> Text {
  after = Tally { rows: totals.map(votes => Row { votes }), exhausted, lost }
  sheet = Sheet {
    round: 2,
    valid_papers: (totals.sum() + exhausted + lost) / one_vote,
    seats: 1,
    quota: 500_000,
    choice: none,
    bundles: [],
    before: after,
    after,
    next: :finished,
  }

  Column(Round { sheet, draw: none }).figures().join(" ")
}

test "figures that fit in two places are printed as they are" {
  expect printed([600_000, 425_000, 5_000, 0], 68_000, 2_000)
    == "6.00 4.25 0.05 0.00 0.68 0.02 11.00"
  expect printed([100_000_000_000], 0, 0) == "1000000.00 0.00 0.00 1000000.00"
}

test "a total just short of the quota isn't rounded up to it" {
  expect printed([499_999, 500_000], 0, 1) == "4.99 5.00 0.00 0.01 10.00"
}

test "what's cut off goes to the rounding loss, so the column still adds up" {
  expect printed([500_000, 314_284, 228_571, 228_571], 28_571, 3)
    == "5.00 3.14 2.28 2.28 0.28 0.02 13.00"
  expect printed([33_333, 33_333], 33_334, 0) == "0.33 0.33 0.33 0.01 1.00"
}
