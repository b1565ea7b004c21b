import random
import ./model { Model }

// Each group is a number of papers, and the ranking on all of them.
fn papers_of(groups: [(Int, List<u8>)]) -> List<Ranking> {
  groups.flat_map(
    ((size, choices)) => List.filled(size, Ranking.of(choices) else panic("it's a ranking"))
  )
}

fn figures(sheet: Sheet) -> List<Size> {
  sheet.after.totals() + [sheet.after.exhausted, sheet.after.lost]
}

fn winners(sheet: Sheet) -> List<Bool> { sheet.after.rows.map(row => row.is_elected()) }

test "a count worked by hand, in which a surplus is passed on twice" {
  rankings = papers_of([(8, [0, 1, 2]), (1, [0]), (5, [1, 3]), (4, [2]), (3, [3]), (1, [4, 3])])
  var (count, sheet) = start(rankings, 5, 3)
  expect sheet.quota == 600_000
  expect figures(sheet) == [900_000, 500_000, 400_000, 300_000, 100_000, 0, 0]

  // Nine papers share a surplus of 3, at 0.33333 each.
  sheet = count.advance(none)
  expect figures(sheet) == [600_000, 766_664, 400_000, 300_000, 100_000, 33_333, 3]

  // 1.66664 / 7.66664 makes a whole paper 0.21738, and one of 0.33333 becomes 0.07246.
  sheet = count.advance(none)
  expect figures(sheet) == [600_000, 600_000, 457_968, 408_690, 100_000, 33_333, 9]
  expect sheet.bundles == [
    Bundle { to: 2, was: 33_333, now: 7_246, papers: 8 },
    Bundle { to: 3, was: 100_000, now: 21_738, papers: 5 },
  ]

  sheet = count.advance(none)
  expect figures(sheet) == [600_000, 600_000, 457_968, 508_690, 0, 33_333, 9]

  sheet = count.advance(none)
  expect figures(sheet) == [600_000, 600_000, 0, 508_690, 0, 491_301, 9]
  expect winners(sheet) == [true, true, false, true, false] and sheet.next == :finished
  expect count.advance(none) fails :finished
}

test "a tie stops the count until one of the tied is drawn" {
  rankings = papers_of([(3, [0]), (2, [1, 2]), (2, [2, 1])])
  var (count, first) = start(rankings, 3, 1)
  expect first.next == :tied(:exclusion, [1, 2])
  expect count.advance(none) fails :needs_lot
  expect count.advance(0) fails :not_in_tie

  drawn = each(1, 2)
  last = count.advance(drawn)
  expect last.drawn() == some(drawn)
  expect winners(last) == [false, drawn == 2, drawn == 1]
}

test "equal surpluses need lots too, and a lone one doesn't take them" {
  rankings = papers_of([(5, [0, 2]), (5, [1, 3]), (1, [2]), (1, [3])])
  var (count, first) = start(rankings, 4, 3)
  expect first.next == :tied(:surplus, [0, 1])
  expect figures(count.advance(1)) == [500_000, 400_000, 100_000, 200_000, 0, 0]
  expect count.advance(0) fails :needs_no_lot
}

test "an uncontested election ends in the first round, even for someone with no votes" {
  rankings = papers_of([(4, [0])])
  (_, first) = start(rankings, 2, 2)
  expect winners(first) == [true, true] and first.next == :finished
}

fn random_ranking(edit rng: random.Rng, candidate_count: Size) -> Ranking {
  var choices = List.filled_by(candidate_count, at => u8(at))
  rng.shuffle(edit choices)

  // A favorite makes for large surpluses.
  if rng.below(3) == 0 {
    choices.swap(0, choices.find(0) else panic("everyone is ranked"))
  }

  choices.truncate(1 + rng.below(candidate_count))
  Ranking.of(choices) else panic("it's a ranking")
}

fn expect_same(sheet: Sheet, plain: Model) {
  expect sheet.after.totals() == plain.totals()
  expect sheet.after.exhausted == plain.held_by(none)
  expect winners(sheet) == plain.states.map(state => state is :won)
  match sheet.next {
    :finished => expect plain.due().is_empty()
    :ready(chosen) => expect plain.due() == [chosen.candidate]
    :tied(_, tied) => expect tied.size > 1 and plain.due() == tied
  }
}

// Someone who adds up the bundles gets each change on the sheet.
fn expect_working_adds_up(sheet: Sheet) {
  for candidate, row in sheet.after.rows {
    if sheet.choice?.candidate == some(candidate) { continue }
    expect row.votes == sheet.before.rows[candidate].votes + received(sheet, candidate)
  }

  expect sheet.after.exhausted == sheet.before.exhausted + received(sheet, none)
  if sheet.choice is some(chosen) {
    expect sheet.bundles.sum(bundle => bundle.papers * bundle.was)
      == sheet.before.rows[chosen.candidate].votes
  }
}

fn received(sheet: Sheet, to: Size?) -> Int {
  sheet.bundles.filter(bundle => bundle.to == to).sum(bundle => bundle.papers * bundle.now)
}

test "every round of 3,000 elections agrees with a plain count" {
  var rng = random.new(2027), lots = 0, lookbacks = 0, losses = 0
  for _ in 0..3_000 {
    candidate_count = 1 + rng.below(8)
    seats = 1 + rng.below(candidate_count)
    var rankings = List<Ranking>()
    for _ in 0..=rng.below(60) { rankings.push(random_ranking(edit rng, candidate_count)) }

    var (count, sheet) = start(rankings, candidate_count, seats)
    var plain = Model(rankings.map(ranking => copy ranking[..]), candidate_count, seats)
    loop {
      expect_same(sheet, plain)
      expect_working_adds_up(sheet)
      due = plain.due()
      mover = rng.choice(due) else break
      plain.move_votes_of(mover)
      sheet = count.advance(if due.size > 1 { mover } else { none })

      if due.size > 1 { lots += 1 }
      if sheet.choice?.grounds is some(:earlier_round(_, _)) { lookbacks += 1 }
      if sheet.after.lost > sheet.before.lost { losses += 1 }
    }
  }

  // The elections have to reach the hard cases.
  expect lots > 100 and lookbacks > 100 and losses > 100
}
