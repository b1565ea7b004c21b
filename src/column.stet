// What the result sheet shows of one round. Amounts are in hundredths of a vote.
import ./state { Round }
import ./tally { one_vote }
import ./terms { Remark }

const hundredth = one_vote / 100

// `totals` has a figure for each candidate on the slate.
pub data Column { totals: List<Size>, exhausted: Size, lost: Size, valid: Size, lot: Lot? }

pub data Lot { drawn: Size, how: Remark }

// Whether this has the totals that the round ended on, cut to two places, and its drawing of lots,
// and adds up to its valid vote.
pub spec fn Column.shows(self, round: Round) -> Bool {
  after = round.sheet.after
  @totals.size == after.rows.size
    and (every candidate, row in after.rows { is_cut_from(@totals[candidate], row.votes) })
    and is_cut_from(@exhausted, after.exhausted)
    and @valid == round.sheet.valid_papers * 100
    and @totals.sum() + @exhausted + @lost == @valid
    and if round.sheet.choice is some(chosen)
        and chosen.grounds is :lot(_)
        and round.draw is some(how) {
          @lot == some(Lot { drawn: chosen.candidate, how })
        } else {
          @lot is none
        }
}

spec fn is_cut_from(shown: Int, exact: Int) -> Bool { 0 <= exact - shown * 1_000 < 1_000 }

// What's cut from the other figures goes to the rounding loss, or the column would fall short of
// the valid vote.
pub fn Column.new(round: Round) -> Column {
  claim result.shows(round)

  // Nobody seems to have reached a quota that they missed, or to have missed one that they reached.
  claim every candidate, row in round.sheet.after.rows {
    every quota: Size {
      (result.totals[candidate] >= quota * 100) == (row.votes >= quota * 100_000)
    }
  }

  after = round.sheet.after
  cut_off = after.rows.sum(row => row.votes % hundredth) + after.exhausted % hundredth
  Column {
    totals: after.rows.map(row => row.votes / hundredth),
    exhausted: after.exhausted / hundredth,
    lost: (after.lost + cut_off) / hundredth,
    valid: round.sheet.valid_papers * 100,
    lot: if round.sheet.drawn() is some(drawn) and round.draw is some(how) {
      Lot { drawn, how }
    } else {
      none
    },
  }
}

// Returns the figures from top to bottom, as they're printed.
pub fn Column.figures(self) -> List<Text> {
  amounts = @totals + [@exhausted, @lost, @valid]
  amounts.map(amount => "{amount / 100}.{(amount % 100).zero_pad(2)}")
}
