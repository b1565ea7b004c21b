// Works out the next round of a saved election. Only the sheets are saved, and not the piles, so
// each round begins with a recount from the sealed papers, which also checks the earlier sheets.
import ./count { Halt }
import ./papers
import ./piles
import ./protocol { Draw }
import ./reply { Refusal }
import ./state { Round, State }
import ./tally { one_vote }

pub fn next_round(state: State, draw: Draw?) -> Round {
  // The sheet is the latest from one count, which is of the sealed box's valid papers.
  claim count.start.calls.size <= 1
  claim before count.start(rankings, candidate_count, seats) {
    rankings == state.valid_papers()
      and candidate_count == state.candidates.size()
      and some(seats) == state.election?.seats
  }

  claim if succeeds {
    if state.rounds.size() == 0 {
      last count.start returned (_, first) and first == result.sheet
    } else {
      last count.Count.advance returned latest and latest == result.sheet
    }
  }

  claim if succeeds { result.sheet.valid_papers == state.valid_papers().size }
  claim if succeeds and state.rounds.size() == 0 {
    every candidate, row in result.sheet.after.rows {
      row.votes == piles.first_preferences(candidate, state.valid_papers()) * one_vote
    }
  }

  state.check_phase(:sealed)
  slate = state.slate()
  drawn: Size? = if draw is some(lot) { papers.position_of(lot.candidate, slate) } else { none }
  seats = state.election?.seats else panic("the box was opened with no election")
  saved = state.rounds.all().values()
  if saved.is_empty() and drawn is not none { fail refusal_for(:needs_no_lot) }

  rankings = state.valid_rankings()
  var (recount, sheet) = count.start(rankings, slate.size, seats)
  for at, round in saved {
    if sheet != round.sheet { panic("a saved sheet doesn't match a recount of the papers") }
    next_drawn = if saved.get(at + 1) is some(next) { next.sheet.drawn() } else { drawn }
    sheet = recount.advance(next_drawn) catch halt { fail refusal_for(halt) }
  }

  Round { sheet, draw: draw?.how }
}

fn refusal_for(halt: Halt) -> Refusal {
  match halt {
    :finished => Refusal(:phase, "the count is complete")
    :needs_lot =>
      Refusal(:tie, "draw lots among those named in STATUS, and enter the result with LOT")
    :needs_no_lot => Refusal(:phase, "there's no tie that needs lots")
    :not_in_tie => Refusal(:mismatch, "that candidate isn't in the tie")
  }
}

// Returns the words for the record.
pub fn save(edit state: State, round: Round) -> Text {
  state.add_round(round)
  counted: Text = "counted round {round.sheet.round}"
  if round.sheet.drawn() is some(candidate) and round.draw is some(how) {
    return "drew {state.slate()[candidate].code} by lot ({how}), and {counted}"
  }

  counted
}
