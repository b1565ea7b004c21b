// Each group is a number of papers, and the ranking on all of them.
fn papers_of(groups: [(Int, List<u8>)]) -> List<Ranking> {
  groups.flat_map(
    ((size, choices)) => List.filled(size, Ranking.of(choices) else panic("it's a ranking"))
  )
}

fn figures(sheet: Sheet) -> List<Size> {
  sheet.after.totals() + [sheet.after.exhausted, sheet.after.lost]
}

fn winners(sheet: Sheet) -> List<Bool> { sheet.after.rows.map(row => row.is_elected()) }

test "a count worked by hand, in which a surplus is passed on twice" {
  rankings = papers_of([(8, [0, 1, 2]), (1, [0]), (5, [1, 3]), (4, [2]), (3, [3]), (1, [4, 3])])
  var (count, sheet) = start(rankings, 5, 3)
  expect sheet.quota == 600_000
  expect figures(sheet) == [900_000, 500_000, 400_000, 300_000, 100_000, 0, 0]

  // Nine papers share a surplus of 3, at 0.33333 each.
  sheet = count.advance(none)
  expect figures(sheet) == [600_000, 766_664, 400_000, 300_000, 100_000, 33_333, 3]

  // 1.66664 / 7.66664 makes a whole paper 0.21738, and one of 0.33333 becomes 0.07246.
  sheet = count.advance(none)
  expect figures(sheet) == [600_000, 600_000, 457_968, 408_690, 100_000, 33_333, 9]
  expect sheet.bundles == [
    Bundle { to: 2, was: 33_333, now: 7_246, papers: 8 },
    Bundle { to: 3, was: 100_000, now: 21_738, papers: 5 },
  ]

  sheet = count.advance(none)
  expect figures(sheet) == [600_000, 600_000, 457_968, 508_690, 0, 33_333, 9]

  sheet = count.advance(none)
  expect figures(sheet) == [600_000, 600_000, 0, 508_690, 0, 491_301, 9]
  expect winners(sheet) == [true, true, false, true, false] and sheet.next == :finished
  expect count.advance(none) fails :finished
}

test "a tie stops the count until one of the tied is drawn" {
  rankings = papers_of([(3, [0]), (2, [1, 2]), (2, [2, 1])])
  var (count, first) = start(rankings, 3, 1)
  expect first.next == :tied(:exclusion, [1, 2])
  expect count.advance(none) fails :needs_lot
  expect count.advance(0) fails :not_in_tie

  drawn = each(1, 2)
  last = count.advance(drawn)
  expect last.drawn() == some(drawn)
  expect winners(last) == [false, drawn == 2, drawn == 1]
}

test "equal surpluses need lots too, and a lone one doesn't take them" {
  rankings = papers_of([(5, [0, 2]), (5, [1, 3]), (1, [2]), (1, [3])])
  var (count, first) = start(rankings, 4, 3)
  expect first.next == :tied(:surplus, [0, 1])
  expect figures(count.advance(1)) == [500_000, 400_000, 100_000, 200_000, 0, 0]
  expect count.advance(0) fails :needs_no_lot
}

test "an uncontested election ends in the first round, even for someone with no votes" {
  rankings = papers_of([(4, [0])])
  (_, first) = start(rankings, 2, 2)
  expect winners(first) == [true, true] and first.next == :finished
}
