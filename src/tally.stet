// Where every vote stands at the end of a round, and who is elected on those figures. Votes are
// counted in whole hundred-thousandths, so all of the arithmetic is exact.
import ./choice { Totals }
import ./terms { Seats }

pub const one_vote = 100_000

pub type Standing = continuing | elected(round: Int) | excluded(round: Int)

pub data Row { standing: Standing = :continuing, votes: Size = 0 }

// There's a row for each candidate on the slate.
pub data Tally { rows: List<Row>, exhausted: Size = 0, lost: Size = 0 }

// The Droop quota.
pub fn quota_for(valid_papers: Size, seats: Seats) -> Size {
  // It's the least whole number of votes that too many candidates can't all reach.
  claim result % 100_000 == 0
  claim (seats + 1) * result > valid_papers * 100_000 >= (seats + 1) * (result - 100_000)

  (valid_papers / (seats + 1) + 1) * one_vote
}

pub fn Row.is_continuing(self) -> Bool { @standing is :continuing }
pub fn Row.is_elected(self) -> Bool { @standing is :elected(_) }

pub spec fn Tally.all_votes(self) -> Int { @rows.sum(row => row.votes) + @exhausted + @lost }

pub fn Tally.elected_count(self) -> Size { @rows.count(row => row.is_elected()) }
pub fn Tally.continuing_count(self) -> Size { @rows.count(row => row.is_continuing()) }

pub fn Tally.totals(self) -> Totals { @rows.map(row => row.votes) }

// Elects whoever has reached the quota. Then, if there are only as many candidates left as seats,
// it elects them too.
pub fn Tally.declare(edit self, quota: Size, seats: Seats, round: Int) {
  @elect_from(quota, round)
  if @elected_count() + @continuing_count() == seats { @elect_from(0, round) }
}

fn Tally.elect_from(edit self, least_votes: Size, round: Int) {
  @rows = @rows.map(row => {
    if row.is_continuing() and row.votes >= least_votes {
      Row { ..row, standing: :elected(round) }
    } else {
      row
    }
  })
}

pub fn format_votes(votes: Size) -> Text { "{votes / one_vote}.{(votes % one_vote).zero_pad(5)}" }
