// Where every vote stands at the end of a round, and who is elected on those figures. Votes are
// counted in whole hundred-thousandths, so all of the arithmetic is exact.
import ./choice { Totals }
import ./terms { Seats }

pub const one_vote = 100_000

pub type Standing = continuing | elected(round: Int) | excluded(round: Int)

pub data Row { standing: Standing = :continuing, votes: Size = 0 }

// There's a row for each candidate on the slate.
pub data Tally { rows: List<Row>, exhausted: Size = 0, lost: Size = 0 }

// The Droop quota.
pub fn quota_for(valid_papers: Size, seats: Seats) -> Size {
  // It's the least whole number of votes that too many candidates can't all reach.
  claim result % 100_000 == 0
  claim (seats + 1) * result > valid_papers * 100_000 >= (seats + 1) * (result - 100_000)

  (valid_papers / (seats + 1) + 1) * one_vote
}

pub fn Row.is_continuing(self) -> Bool { @standing is :continuing }
pub fn Row.is_elected(self) -> Bool { @standing is :elected(_) }

pub spec fn Tally.all_votes(self) -> Int { @rows.sum(row => row.votes) + @exhausted + @lost }

pub spec fn Tally.elected(self) -> Int { @rows.count(row => row.standing is :elected(_)) }
pub spec fn Tally.continuing(self) -> Int { @rows.count(row => row.standing is :continuing) }

// Nobody with the quota is left unelected, and no seat is given twice. While one is vacant, there
// are more candidates than vacancies, and every winner so far has the quota. Nobody wins without
// the quota while a rival is still in the running.
pub spec fn Tally.is_declared(self, quota: Int, seats: Int) -> Bool {
  (every row in @rows {
    if row.votes >= quota { row.standing is :elected(_) }
  })
    and ((@elected() == seats and (@winners_have(quota) or @continuing() == 0))
      or (@elected() < seats < @elected() + @continuing() and @winners_have(quota)))
}

pub spec fn Tally.winners_have(self, quota: Int) -> Bool {
  every row in @rows {
    if row.standing is :elected(_) { row.votes >= quota }
  }
}

pub fn Tally.elected_count(self) -> Size {
  claim result == @elected()

  @rows.count(row => row.standing is :elected(_))
}

fn Tally.continuing_count(self) -> Size {
  claim result == @continuing()

  @rows.count(row => row.standing is :continuing)
}

pub fn Tally.totals(self) -> Totals { @rows.map(row => row.votes) }

// Elects whoever has reached the quota. Then, if there are only as many candidates left as seats,
// it elects them too.
pub fn Tally.declare(edit self, quota: Size, seats: Seats, round: Int) {
  proved require @all_votes() < (seats + 1) * quota and @winners_have(quota)
  proved require @elected() + @continuing() >= seats
  proved require every row in @rows {
    if row.standing is :excluded(_) { row.votes < quota }
  }

  claim @is_declared(quota, seats)
  claim @all_votes() == (old self).all_votes() and @lost == old @lost
  claim @exhausted == old @exhausted
  claim @rows.size == old @rows.size
  claim every at, was in old @rows {
    @rows[at] == was
      or (was.standing is :continuing
        and @rows[at] == Row { standing: :elected(round), votes: was.votes })
  }

  @elect_from(quota, round)
  proof winners_hold_their_quotas(@rows, quota)
  if @elected_count() + @continuing_count() == seats { @elect_from(0, round) }
}

fn Tally.elect_from(edit self, least_votes: Size, round: Int) {
  claim @all_votes() == (old self).all_votes()
  claim @elected() + @continuing() == (old self).elected() + (old self).continuing()

  @rows = @rows.map(row => {
    if row.is_continuing() and row.votes >= least_votes {
      Row { ..row, standing: :elected(round) }
    } else {
      row
    }
  })
}

proof fn winners_hold_their_quotas(rows: [Row], quota: Int) {
  require every row in rows {
    if row.standing is :elected(_) { row.votes >= quota }
  }

  claim rows.count(row => row.standing is :elected(_)) * quota <= rows.sum(row => row.votes)
}

pub fn format_votes(votes: Size) -> Text { "{votes / one_vote}.{(votes % one_vote).zero_pad(5)}" }
