// The count by single transferable vote, a round at a time. NOTES.md says which variant it is.
import ./choice { Choice, Next, Totals }
import ./papers { Ranking }
import ./piles { Pile }
import ./sheet { Bundle, Sheet }
import ./tally { Row, Tally }
import ./terms { Seats }

// Why the count can't go on as it was asked to.
pub type Halt = finished | needs_lot | needs_no_lot | not_in_tie

pub type Count {
  rankings: [Ranking],
  seats: Seats,
  quota: Size,
  tally: Tally,
  piles: List<Pile>,
  earlier: List<Totals>,  // the rounds before the one that `tally` shows
}

// Counts the first preferences.
pub fn start(rankings: [Ranking], candidate_count: Size, seats: Seats) -> (Count, Sheet) {
  require seats <= candidate_count

  quota = tally.quota_for(rankings.size, seats)
  before = Tally { rows: List.filled(candidate_count, Row {}) }
  var after = copy before, dealt = List.filled(candidate_count, Pile())
  bundles = piles.deal(edit after, edit dealt, rankings)
  after.declare(quota, seats, 1)

  count = Count { rankings, seats, quota, tally: after, piles: dealt, earlier: [] }
  first = count.sheet(none, bundles, before)
  (count, first)
}

// Counts the next round. `drawn` is the result of a drawing of lots, if there was one.
pub fn Count.advance(edit self, drawn: Size?) -> Sheet {
  chosen = decide(@next(), drawn)
  before = copy @tally
  @earlier.push(before.totals())
  round = @earlier.size + 1

  if chosen.task is :exclusion { @tally.rows[chosen.candidate].standing = :excluded(round) }
  kept = if chosen.task is :surplus { @quota } else { 0 }
  bundles = piles.transfer(edit @tally, edit @piles, @rankings, chosen.candidate, kept)
  @tally.declare(@quota, @seats, round)

  @sheet(chosen, bundles, before)
}

// Lots settle a tie, and nothing else does. Nor do they settle anything else.
pub fn decide(next: Next, drawn: Size?) -> Choice {
  match (next, drawn) {
    (:finished, _) => fail Halt.finished
    (:ready(chosen), none) => chosen
    (:ready(_), some(_)) => fail Halt.needs_no_lot
    (:tied(_, _), none) => fail Halt.needs_lot
    (:tied(task, tied), some(candidate)) => {
      if not tied.has(candidate) { fail Halt.not_in_tie }
      Choice { task, candidate, grounds: :lot(tied) }
    }
  }
}

fn Count.next(self) -> Next {
  if @tally.elected_count() == @seats { return :finished }

  rounds = @earlier + [@tally.totals()]
  with_surplus = @candidates_where(row => row.votes > @quota)
  if not with_surplus.is_empty() { return choice.choose(:surplus, with_surplus, rounds) }
  choice.choose(:exclusion, @candidates_where(row => row.is_continuing()), rounds)
}

fn Count.candidates_where(self, test: fn(Row) -> Bool) -> List<Size> {
  var found = List<Size>()
  for candidate, row in @tally.rows {
    if test(row) { found.push(candidate) }
  }

  found
}

fn Count.sheet(
  self,
  take chosen: Choice?,
  take bundles: List<Bundle>,
  take before: Tally,
) -> Sheet {
  Sheet {
    round: @earlier.size + 1,
    valid_papers: @rankings.size,
    quota: @quota,
    choice: chosen,
    bundles,
    before,
    after: @tally,
    next: @next(),
  }
}
