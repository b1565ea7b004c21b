expect quota_for(100, 1) == 51 * one_vote
expect quota_for(99, 2) == 34 * one_vote
expect quota_for(1, 5) == one_vote

expect format_votes(0) == "0.00000"
expect format_votes(1_200_034) == "12.00034"

fn standings_after(rows: List<Row>, seats: Seats) -> List<Standing> {
  var tally = Tally { rows }
  tally.declare(10 * one_vote, seats, 3)
  tally.rows.map(row => row.standing)
}

test "exactly the quota elects, and a hundred-thousandth less doesn't" {
  rows: List<Row> = [Row { votes: 1_000_000 }, Row { votes: 999_999 }, Row {}]
  expect standings_after(rows, 2) == [:elected(3), :continuing, :continuing]
}

test "the last seats go to the last candidates, without the quota" {
  rows: List<Row> = [
    Row { standing: :elected(1), votes: 1_000_000 },
    Row { standing: :excluded(2) },
    Row { votes: 1 },
  ]
  expect standings_after(rows, 2) == [:elected(1), :excluded(2), :elected(3)]
}
