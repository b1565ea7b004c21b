// What the result sheet shows of one round. Amounts are in hundredths of a vote.
import ./state { Round }
import ./tally { one_vote }
import ./terms { Remark }

const hundredth = one_vote / 100

// `totals` has a figure for each candidate on the slate.
pub data Column { totals: List<Size>, exhausted: Size, lost: Size, valid: Size, lot: Lot? }

pub data Lot { drawn: Size, how: Remark }

// What's cut from the other figures goes to the rounding loss, or the column would fall short of
// the valid vote.
pub fn Column.new(round: Round) -> Column {
  after = round.sheet.after
  cut_off = after.rows.sum(row => row.votes % hundredth) + after.exhausted % hundredth
  Column {
    totals: after.rows.map(row => row.votes / hundredth),
    exhausted: after.exhausted / hundredth,
    lost: (after.lost + cut_off) / hundredth,
    valid: round.sheet.valid_papers * 100,
    lot: if round.sheet.drawn() is some(drawn) and round.draw is some(how) {
      Lot { drawn, how }
    } else {
      none
    },
  }
}

// Returns the figures from top to bottom, as they're printed.
pub fn Column.figures(self) -> List<Text> {
  amounts = @totals + [@exhausted, @lost, @valid]
  amounts.map(amount => "{amount / 100}.{(amount % 100).zero_pad(2)}")
}
