// The count by single transferable vote, a round at a time. NOTES.md says which variant it is.
import ./choice { Choice, Next, Task, Totals }
import ./papers { Ranking }
import ./piles { Pile }
import ./sheet { Bundle, Sheet }
import ./tally { one_vote, Row, Tally }
import ./terms { Seats }

// Why the count can't go on as it was asked to.
pub type Halt = finished | needs_lot | needs_no_lot | not_in_tie

pub type Count {
  rankings: [Ranking],
  seats: Seats,
  quota: Size,
  tally: Tally,
  piles: List<Pile>,
  earlier: List<Totals>,  // the rounds before the one that `tally` shows
}
  claim @tally.all_votes() == @rankings.size * one_vote < (@seats + 1) * @quota
  claim @tally.is_declared(@quota, @seats)

  // A total is what the candidate's papers are worth, until those are passed on.
  claim @piles.size == @tally.rows.size and every candidate, row in @tally.rows {
    if row.standing is :continuing or row.votes > @quota {
      row.votes == piles.worth(@piles[candidate])
    }
  }

  claim piles.respect_voters(@piles, @rankings, @tally.rows)

// Counts the first preferences.
pub fn start(rankings: [Ranking], candidate_count: Size, seats: Seats) -> (Count, Sheet) {
  require seats <= candidate_count

  claim result.1.after == result.0.tally and result.1.after.lost == 0
  claim result.1.after.all_votes() == rankings.size * one_vote
  claim result.1.next == result.0.next() and result.0.earlier.is_empty()
  claim result.0.rounds() == [result.1.after.rows.map(row => row.votes)]
  claim result.0.seats == seats and result.0.quota == tally.quota_for(rankings.size, seats)
  claim result.0.ends_with(result.1) and result.1.choice is none
  claim result.0.rankings == rankings and result.1.after.rows.size == candidate_count

  // Nobody is excluded in the first round.
  claim every row in result.1.after.rows { row.standing is not :excluded(_) }

  // Each paper is a whole vote for its first preference.
  claim every candidate, row in result.1.after.rows {
    row.votes == piles.first_preferences(candidate, rankings) * one_vote
      and piles.holds_firsts(result.0.piles[candidate], candidate, rankings)
  }

  quota = tally.quota_for(rankings.size, seats)
  before = Tally { rows: List.filled(candidate_count, Row {}) }
  var after = copy before, dealt = List.filled(candidate_count, Pile())
  bundles = piles.deal(edit after, edit dealt, rankings)
  spec undeclared = after.rows
  after.declare(quota, seats, 1)
  proof piles.respect_lasts(dealt, rankings, undeclared, after.rows)

  count = Count { rankings, seats, quota, tally: after, piles: dealt, earlier: [] }
  first = count.sheet(none, bundles, before)
  (count, first)
}

// Counts the next round. `drawn` is the result of a drawing of lots, if there was one.
pub fn Count.advance(edit self, drawn: Size?) -> Sheet {
  // The sheet shows the count as it was and as it is. A round that's refused changes nothing.
  claim if succeeds {
    result.before == old @tally and result.after == @tally
  } else {
    identical(self, old self)
  }

  claim if succeeds { @earlier == (old self).rounds() and result.next == @next() }

  claim if succeeds { @ends_with(result) }
  claim if succeeds {
    @rounds() == (old self).rounds() + [result.after.rows.map(row => row.votes)]
  }

  claim @seats == old @seats and @quota == old @quota and @rankings == old @rankings

  // A tie stops the count until one of the tied is drawn, and nothing else holds it up.
  claim if (old self).next() is :tied(_, tied) {
    succeeds == (drawn is some(candidate) and tied.has(candidate))
  }

  claim if (old self).next() is :ready(_) { succeeds == (drawn is none) }
  claim if (old self).next() is :finished { fails }

  // The votes that move are those of the candidate who was due, or drawn, as the sheet says.
  claim if succeeds {
    result.choice is some(moved)
      and (old self).is_due(moved.task, moved.candidate)
      and (if (old self).next() is :ready(due) {
        moved == due
      } else {
        drawn == some(moved.candidate)
      })
      and match moved.task {
        :surplus => @tally.rows[moved.candidate].votes == @quota
          and @tally.lost - old @tally.lost <= (old @piles)[moved.candidate].size
        :exclusion => @tally.rows[moved.candidate]
            == Row { standing: :excluded(result.round), votes: 0 }
          and @tally.lost == old @tally.lost
      }
  }

  // The sheet says that lots were drawn just when they were, and among whom.
  claim if succeeds {
    result.choice is some(moved)
      and if (old self).next() is :tied(task, tied) {
        moved.task == task and moved.grounds == :lot(tied)
      } else {
        moved.grounds is not :lot(_)
      }
  }

  claim if succeeds {
    result.choice is some(moved) and is_fair(moved, result.before.rows, @quota, @earlier)
  }

  // Each of their papers goes to its next preference, and the totals rise by what arrives.
  claim if succeeds {
    result.choice is some(moved) and @has_passed_on(old self, moved)
  }

  // No vote is made or mislaid, and the rounding losses only grow.
  claim if succeeds {
    result.after.all_votes() == @rankings.size * one_vote
      and result.after.lost >= result.before.lost
  }

  // The count ends exactly when the seats are filled.
  claim if succeeds {
    (result.next is :finished) == (result.after.elected() == @seats)
  }

  // The count comes to an end, since each round leaves fewer candidates with votes to pass on.
  claim if succeeds { @yet_to_pass_on() < (old self).yet_to_pass_on() }

  // A winner stays elected and keeps the quota, and nobody comes back from exclusion.
  claim every candidate, was in old @tally.rows {
    if was.standing is not :continuing { @tally.rows[candidate].standing == was.standing }
  }

  claim every candidate, was in old @tally.rows {
    if was.votes >= @quota { @tally.rows[candidate].votes >= @quota }
  }

  // Nobody is excluded while a surplus is waiting, or while a rival has fewer votes.
  claim every candidate, was in old @tally.rows {
    if was.standing is :continuing and @tally.rows[candidate].standing is :excluded(_) {
      every rival in old @tally.rows {
        rival.votes <= @quota and if rival.standing is :continuing { rival.votes >= was.votes }
      }
    }
  }

  // Only the candidate who was due, or drawn, is excluded, and not others who are level with them.
  claim if succeeds {
    every candidate, was in old @tally.rows {
      if was.standing is :continuing and @tally.rows[candidate].standing is :excluded(_) {
        result.choice?.candidate == some(candidate)
      }
    }
  }

  chosen = decide(@next(), drawn)
  before = copy @tally
  @earlier.push(before.totals())
  round = @earlier.size + 1

  if chosen.task is :exclusion { @tally.rows[chosen.candidate].standing = :excluded(round) }
  kept = if chosen.task is :surplus { @quota } else { 0 }

  // The claims go by the standings before the round, which send each paper to the same place.
  prove every choice: u8 {
    (choice != chosen.candidate and piles.is_running(@tally.rows, choice))
      == (choice != chosen.candidate and piles.is_running(before.rows, choice))
  }

  prove every ranking in @rankings {
    piles.heir(ranking, @tally.rows, chosen.candidate)
      == piles.heir(ranking, before.rows, chosen.candidate)
  }

  prove piles.moves(@piles[chosen.candidate], @rankings, @tally.rows, chosen.candidate, kept)
    == piles.moves(@piles[chosen.candidate], @rankings, before.rows, chosen.candidate, kept)
  proof piles.respect_lasts(@piles, @rankings, before.rows, @tally.rows)

  bundles = piles.transfer(edit @tally, edit @piles, @rankings, chosen.candidate, kept)
  spec undeclared = @tally.rows
  @tally.declare(@quota, @seats, round)
  proof piles.respect_lasts(@piles, @rankings, undeclared, @tally.rows)

  @sheet(chosen, bundles, before)
}

// Lots settle a tie, and nothing else does. Nor do they settle anything else.
pub fn decide(next: Next, drawn: Size?) -> Choice {
  claim if next is :tied(task, tied) {
    succeeds == (drawn is some(candidate) and tied.has(candidate))
      and if succeeds {
        result.task == task and some(result.candidate) == drawn and result.grounds == :lot(tied)
      }
  }

  claim if next is :ready(chosen) {
    succeeds == (drawn is none) and if succeeds { result == chosen }
  }

  claim if next is :finished { fails }

  match (next, drawn) {
    (:finished, _) => fail Halt.finished
    (:ready(chosen), none) => chosen
    (:ready(_), some(_)) => fail Halt.needs_no_lot
    (:tied(_, _), none) => fail Halt.needs_lot
    (:tied(task, tied), some(candidate)) => {
      if not tied.has(candidate) { fail Halt.not_in_tie }
      Choice { task, candidate, grounds: :lot(tied) }
    }
  }
}

// Whether this is the sheet of the latest round.
pub spec fn Count.ends_with(self, latest: Sheet) -> Bool {
  latest.round == @earlier.size + 1
    and latest.valid_papers == @rankings.size
    and latest.seats == @seats
    and latest.quota == @quota
    and latest.after == @tally
    and latest.next == @next()
}

// Whether the task calls for this candidate, on the latest totals.
spec fn Count.is_due(self, task: Task, candidate: Size) -> Bool {
  @tally.rows.get(candidate) is some(row) and match task {
    :surplus => row.votes > @quota and every other in @tally.rows { other.votes <= row.votes }
    :exclusion => row.standing is :continuing and every other in @tally.rows {
      other.votes <= @quota and if other.standing is :continuing { other.votes >= row.votes }
    }
  }
}

// Whether the figures allow this choice. Everyone else who could have been chosen either lost on
// the latest round in which they differed, or was level in every round and was in the draw.
pub spec fn is_fair(chosen: Choice, rows: [Row], quota: Int, rounds: [Totals]) -> Bool {
  every other, row in rows {
    if other != chosen.candidate and is_eligible(row, chosen.task, quota) {
      if chosen.grounds is :lot(tied) and tied.has(other) {
        choice.always_level(chosen.candidate, other, rounds)
      } else {
        choice.goes_before(chosen.task, chosen.candidate, other, rounds)
      }
    }
  }
}

// Whether the piles and totals are those of `was`, with the chosen candidate's papers passed on.
spec fn Count.has_passed_on(self, was: Count, chosen: Choice) -> Bool {
  from = chosen.candidate
  pile = was.piles.get(from) else return false
  kept = if chosen.task is :surplus { @quota } else { 0 }
  moved = piles.moves(pile, @rankings, was.tally.rows, from, kept)
  @piles.size == was.piles.size
    and @piles[from].is_empty()
    and @tally.exhausted == was.tally.exhausted + piles.votes_for(none, moved)
    and every other in 0..@piles.size {
      other == from
        or (piles.has_gained(was.piles[other], @piles[other], other, moved)
          and @tally.rows[other].votes
            == was.tally.rows[other].votes + piles.votes_for(other, moved))
    }
}

// How many candidates may still have votes to pass on.
spec fn Count.yet_to_pass_on(self) -> Int {
  @tally.rows.count(row => row.standing is :continuing or row.votes > @quota)
}

pub spec fn Count.rounds(self) -> [Totals] { @earlier + [@tally.rows.map(row => row.votes)] }

fn Count.next(self) -> Next {
  claim (result is :finished) == (@tally.elected() == @seats)
  claim if result is :ready(chosen) {
    @is_due(chosen.task, chosen.candidate) and chosen.grounds is not :lot(_)
  }

  claim if result is :tied(task, tied) {
    every candidate in tied { @is_due(task, candidate) }
  }

  // The count never picks between two whom no round separates, and asks for lots only then.
  claim if result is :ready(chosen) {
    every other, row in @tally.rows {
      if other != chosen.candidate and is_eligible(row, chosen.task, @quota) {
        choice.goes_before(chosen.task, chosen.candidate, other, @rounds())
      }
    }
  }

  claim if result is :tied(_, tied) {
    every first in tied {
      every second in tied { choice.always_level(first, second, @rounds()) }
    }
  }

  // The draw is among two or more, and leaves out nobody who is level with them.
  claim if result is :tied(task, tied) {
    tied.size >= 2 and every first in tied {
      every other, row in @tally.rows {
        if not tied.has(other) and is_eligible(row, task, @quota) {
          choice.goes_before(task, first, other, @rounds())
        }
      }
    }
  }

  if @tally.elected_count() == @seats { return :finished }

  task: Task = if @tally.rows.any(row => row.votes > @quota) { :surplus } else { :exclusion }
  choice.choose(task, eligible(@tally.rows, task, @quota), @earlier + [@tally.totals()])
}

spec fn is_eligible(row: Row, task: Task, quota: Int) -> Bool {
  if task is :surplus { row.votes > quota } else { row.standing is :continuing }
}

fn eligible(rows: [Row], task: Task, quota: Size) -> List<Size> {
  claim every candidate in result { candidate < rows.size }
  claim every candidate, row in rows { result.has(candidate) == is_eligible(row, task, quota) }

  var found = List<Size>()
  for candidate, row in rows {
    qualifies = if task is :surplus { row.votes > quota } else { row.is_continuing() }
    if qualifies { found.push(candidate) }
  }

  found
}

fn Count.sheet(
  self,
  take chosen: Choice?,
  take bundles: List<Bundle>,
  take before: Tally,
) -> Sheet {
  Sheet {
    round: @earlier.size + 1,
    valid_papers: @rankings.size,
    seats: @seats,
    quota: @quota,
    choice: chosen,
    bundles,
    before,
    after: @tally,
    next: @next(),
  }
}
