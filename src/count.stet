// The count by single transferable vote, a round at a time. NOTES.md says which variant it is.
import ./choice { Choice, Next, Task, Totals }
import ./papers { Ranking }
import ./piles { Pile }
import ./sheet { Bundle, Sheet }
import ./tally { one_vote, Row, Tally }
import ./terms { Seats }

// Why the count can't go on as it was asked to.
pub type Halt = finished | needs_lot | needs_no_lot | not_in_tie

pub type Count {
  rankings: [Ranking],
  seats: Seats,
  quota: Size,
  tally: Tally,
  piles: List<Pile>,
  earlier: List<Totals>,  // the rounds before the one that `tally` shows
}
  claim @tally.all_votes() == @rankings.size * one_vote < (@seats + 1) * @quota
  claim @tally.is_declared(@quota, @seats)

  // A total is what the candidate's papers are worth, until those are passed on.
  claim @piles.size == @tally.rows.size and every candidate, row in @tally.rows {
    if row.standing is :continuing or row.votes > @quota {
      row.votes == piles.worth(@piles[candidate])
    }
  }

  claim piles.respect_voters(@piles, @rankings, @tally.rows)

// Counts the first preferences.
pub fn start(rankings: [Ranking], candidate_count: Size, seats: Seats) -> (Count, Sheet) {
  require seats <= candidate_count

  spec begun = result.0
  spec shown = result.1

  // Each paper is a whole vote for its first preference.
  claim every candidate, row in shown.after.rows {
    row.votes == piles.first_preferences(candidate, rankings) * one_vote
      and piles.holds_firsts(begun.piles[candidate], candidate, rankings)
  }

  // No vote is made or mislaid, and nothing is lost to rounding.
  claim shown.after.all_votes() == rankings.size * one_vote and shown.after.lost == 0

  // The quota is Droop's.
  claim begun.quota == tally.quota_for(rankings.size, seats)

  // Nobody is chosen or excluded in the first round.
  claim shown.choice is none and every row in shown.after.rows { row.standing is not :excluded(_) }

  // Bookkeeping, for the proofs in rounds.stet: the count is of what it was given, and has had just
  // this sheet's round.
  claim (begun.rankings, begun.seats, shown.after.rows.size) == (rankings, seats, candidate_count)
  claim begun.ends_with(shown) and begun.rounds() == [totals_on(shown)]

  quota = tally.quota_for(rankings.size, seats)
  before = Tally { rows: List.filled(candidate_count, Row {}) }
  var after = copy before, dealt = List.filled(candidate_count, Pile())
  bundles = piles.deal(edit after, edit dealt, rankings)
  spec undeclared = after.rows
  after.declare(quota, seats, 1)
  proof piles.respect_lasts(dealt, rankings, undeclared, after.rows)

  count = Count { rankings, seats, quota, tally: after, piles: dealt, earlier: [] }
  first = count.sheet(none, bundles, before)
  (count, first)
}

// Counts the next round. `drawn` is the result of a drawing of lots, if there was one.
pub fn Count.advance(edit self, drawn: Size?) -> Sheet {
  // A tie stops the count until one of the tied is drawn, and nothing else holds it up.
  claim succeeds == match (old self).next() {
    :ready(_) => drawn is none
    :tied(_, tied) => drawn is some(candidate) and tied.has(candidate)
    :finished => false
  }

  // The sheet names the candidate who was due, or drawn. It says that lots were drawn just when
  // they were, and among whom.
  claim if succeeds {
    result.choice is some(chosen)
      and (old self).is_due(chosen.task, chosen.candidate)
      and is_called_for(chosen, (old self).next(), drawn)
  }

  // The earlier rounds bear that choice out.
  claim if succeeds {
    result.choice is some(chosen)
      and is_fair(chosen, result.before.rows, @quota, (old self).rounds())
  }

  // Each of their papers goes to its next preference, and the totals rise by what arrives.
  claim if succeeds {
    result.choice is some(chosen) and @has_passed_on(old self, chosen)
  }

  // A winner is left with the quota, and rounding takes at most 0.00001 from each paper. Someone
  // who is excluded is left with nothing, and rounding takes nothing.
  claim if succeeds {
    result.choice is some(chosen) and match chosen.task {
      :surplus => @tally.rows[chosen.candidate].votes == @quota
        and @tally.lost - old @tally.lost <= (old @piles)[chosen.candidate].size
      :exclusion => @tally.rows[chosen.candidate]
          == Row { standing: :excluded(result.round), votes: 0 }
        and @tally.lost == old @tally.lost
    }
  }

  // No vote is made or mislaid, and the rounding losses only grow.
  claim if succeeds {
    result.after.all_votes() == @rankings.size * one_vote
      and result.after.lost >= result.before.lost
  }

  // A winner stays elected and keeps the quota, and nobody comes back from exclusion.
  claim every candidate, was in old @tally.rows {
    (was.standing is :continuing or @tally.rows[candidate].standing == was.standing)
      and if was.votes >= @quota { @tally.rows[candidate].votes >= @quota }
  }

  // Only the chosen candidate is excluded, and not others who are level with them. Nobody is while
  // a surplus is waiting, or while a rival has fewer votes.
  claim every candidate, was in old @tally.rows {
    if was.standing is :continuing and @tally.rows[candidate].standing is :excluded(_) {
      succeeds and result.choice?.candidate == some(candidate) and every rival in old @tally.rows {
        rival.votes <= @quota and if rival.standing is :continuing { rival.votes >= was.votes }
      }
    }
  }

  // The count ends exactly when the seats are filled. It does come to an end, since each round
  // leaves fewer candidates with votes to pass on.
  claim if succeeds {
    (result.next is :finished) == (result.after.elected() == @seats)
      and @yet_to_pass_on() < (old self).yet_to_pass_on()
  }

  // Bookkeeping, for the proofs in rounds.stet: the same count has had one more round, which the
  // sheet shows. A round that's refused changes nothing.
  claim @seats == old @seats and @quota == old @quota and @rankings == old @rankings
  claim if succeeds {
    result.before == old @tally
      and @ends_with(result)
      and @rounds() == (old self).rounds() + [totals_on(result)]
  } else {
    identical(self, old self)
  }

  chosen = decide(@next(), drawn)
  before = copy @tally
  @earlier.push(before.totals())
  round = @earlier.size + 1

  if chosen.task is :exclusion { @tally.rows[chosen.candidate].standing = :excluded(round) }
  kept = if chosen.task is :surplus { @quota } else { 0 }

  proof piles.moves_ignore_holder(
    @piles[chosen.candidate],
    @rankings,
    before.rows,
    @tally.rows,
    chosen.candidate,
    kept,
  )
  proof piles.respect_lasts(@piles, @rankings, before.rows, @tally.rows)

  bundles = piles.transfer(edit @tally, edit @piles, @rankings, chosen.candidate, kept)
  spec undeclared = @tally.rows
  @tally.declare(@quota, @seats, round)
  proof piles.respect_lasts(@piles, @rankings, undeclared, @tally.rows)

  @sheet(chosen, bundles, before)
}

// Lots settle a tie, and nothing else does. Nor do they settle anything else.
pub fn decide(next: Next, drawn: Size?) -> Choice {
  claim if next is :tied(task, tied) {
    succeeds == (drawn is some(candidate) and tied.has(candidate))
      and if succeeds {
        result.task == task and some(result.candidate) == drawn and result.grounds == :lot(tied)
      }
  }

  claim if next is :ready(chosen) {
    succeeds == (drawn is none) and if succeeds { result == chosen }
  }

  claim if next is :finished { fails }

  match (next, drawn) {
    (:finished, _) => fail Halt.finished
    (:ready(chosen), none) => chosen
    (:ready(_), some(_)) => fail Halt.needs_no_lot
    (:tied(_, _), none) => fail Halt.needs_lot
    (:tied(task, tied), some(candidate)) => {
      if not tied.has(candidate) { fail Halt.not_in_tie }
      Choice { task, candidate, grounds: :lot(tied) }
    }
  }
}

// Whether this is the sheet of the latest round.
pub spec fn Count.ends_with(self, latest: Sheet) -> Bool {
  latest.round == @earlier.size + 1
    and latest.valid_papers == @rankings.size
    and latest.seats == @seats
    and latest.quota == @quota
    and latest.after == @tally
    and latest.next == @next()
}

// Whether this is the choice that was ready, or else the drawing of lots that settled the tie.
spec fn is_called_for(chosen: Choice, next: Next, drawn: Size?) -> Bool {
  match next {
    :ready(due) => chosen == due and chosen.grounds is not :lot(_)
    :tied(task, tied) =>
      chosen.task == task and some(chosen.candidate) == drawn and chosen.grounds == :lot(tied)
    :finished => false
  }
}

// Whether the task calls for this candidate, on the latest totals.
spec fn Count.is_due(self, task: Task, candidate: Size) -> Bool {
  @tally.rows.get(candidate) is some(row) and match task {
    :surplus => row.votes > @quota and every other in @tally.rows { other.votes <= row.votes }
    :exclusion => row.standing is :continuing and every other in @tally.rows {
      other.votes <= @quota and if other.standing is :continuing { other.votes >= row.votes }
    }
  }
}

// Whether the figures allow this choice. Everyone else who could have been chosen either lost on
// the latest round in which they differed, or was level in every round and was in the draw.
pub spec fn is_fair(chosen: Choice, rows: [Row], quota: Int, rounds: [Totals]) -> Bool {
  every other, row in rows {
    if other != chosen.candidate and is_eligible(row, chosen.task, quota) {
      if chosen.grounds is :lot(tied) and tied.has(other) {
        choice.always_level(chosen.candidate, other, rounds)
      } else {
        choice.goes_before(chosen.task, chosen.candidate, other, rounds)
      }
    }
  }
}

// Whether the piles and totals are those of `was`, with the chosen candidate's papers passed on.
spec fn Count.has_passed_on(self, was: Count, chosen: Choice) -> Bool {
  from = chosen.candidate
  pile = was.piles.get(from) else return false
  kept = if chosen.task is :surplus { @quota } else { 0 }
  moved = piles.moves(pile, @rankings, was.tally.rows, from, kept)
  @piles.size == was.piles.size
    and @piles[from].is_empty()
    and @tally.exhausted == was.tally.exhausted + piles.votes_for(none, moved)
    and every other in 0..@piles.size {
      other == from
        or (piles.has_gained(was.piles[other], @piles[other], other, moved)
          and @tally.rows[other].votes
            == was.tally.rows[other].votes + piles.votes_for(other, moved))
    }
}

// How many candidates may still have votes to pass on.
spec fn Count.yet_to_pass_on(self) -> Int {
  @tally.rows.count(row => row.standing is :continuing or row.votes > @quota)
}

pub spec fn totals_on(shown: Sheet) -> Totals { shown.after.rows.map(row => row.votes) }

// Each round's totals, from the first to the latest.
pub spec fn Count.rounds(self) -> [Totals] { @earlier + [@tally.rows.map(row => row.votes)] }

fn Count.next(self) -> Next {
  claim (result is :finished) == (@tally.elected() == @seats)
  claim if result is :ready(chosen) {
    @is_due(chosen.task, chosen.candidate) and chosen.grounds is not :lot(_)
  }

  claim if result is :tied(task, tied) {
    every candidate in tied { @is_due(task, candidate) }
  }

  // The count never picks between two whom no round separates, and asks for lots only then.
  claim if result is :ready(chosen) {
    every other, row in @tally.rows {
      if other != chosen.candidate and is_eligible(row, chosen.task, @quota) {
        choice.goes_before(chosen.task, chosen.candidate, other, @rounds())
      }
    }
  }

  claim if result is :tied(_, tied) {
    every first in tied {
      every second in tied { choice.always_level(first, second, @rounds()) }
    }
  }

  // The draw is among two or more, and leaves out nobody who is level with them.
  claim if result is :tied(task, tied) {
    tied.size >= 2 and every first in tied {
      every other, row in @tally.rows {
        if not tied.has(other) and is_eligible(row, task, @quota) {
          choice.goes_before(task, first, other, @rounds())
        }
      }
    }
  }

  if @tally.elected_count() == @seats { return :finished }

  task: Task = if @tally.rows.any(row => row.votes > @quota) { :surplus } else { :exclusion }
  choice.choose(task, eligible(@tally.rows, task, @quota), @earlier + [@tally.totals()])
}

spec fn is_eligible(row: Row, task: Task, quota: Int) -> Bool {
  if task is :surplus { row.votes > quota } else { row.standing is :continuing }
}

fn eligible(rows: [Row], task: Task, quota: Size) -> List<Size> {
  claim every candidate in result { candidate < rows.size }
  claim every candidate, row in rows { result.has(candidate) == is_eligible(row, task, quota) }

  var found = List<Size>()
  for candidate, row in rows {
    qualifies = if task is :surplus { row.votes > quota } else { row.is_continuing() }
    if qualifies { found.push(candidate) }
  }

  found
}

fn Count.sheet(
  self,
  take chosen: Choice?,
  take bundles: List<Bundle>,
  take before: Tally,
) -> Sheet {
  Sheet {
    round: @earlier.size + 1,
    valid_papers: @rankings.size,
    seats: @seats,
    quota: @quota,
    choice: chosen,
    bundles,
    before,
    after: @tally,
    next: @next(),
  }
}
