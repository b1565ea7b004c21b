// Works out the next round of a saved election. Only the sheets are saved, and not the piles, so
// each round begins with a recount from the sealed papers, which also checks the earlier sheets.
import ./count { Count, Halt }
import ./papers
import ./piles
import ./protocol { Draw }
import ./reply { Refusal }
import ./sheet { Sheet }
import ./state { Round, State }
import ./tally { one_vote }

// A round that has been worked out and not yet saved, with the one that it comes after.
pub type Counted { pub readonly previous: Round?, pub readonly round: Round }
  claim @round.follows(@previous)

pub fn next_round(state: State, draw: Draw?) -> Counted {
  // The sheet is the latest from one count, which is of the sealed box's valid papers.
  claim count.start.calls.size <= 1
  claim before count.start(rankings, candidate_count, seats) {
    rankings == state.valid_papers()
      and candidate_count == state.candidates.size()
      and some(seats) == state.election?.seats
  }

  claim if succeeds {
    if state.rounds.size() == 0 {
      last count.start returned (_, first) and first == result.round.sheet
    } else {
      last count.Count.advance returned latest and latest == result.round.sheet
    }
  }

  claim if succeeds { result.round.sheet.valid_papers == state.valid_papers().size }
  claim if succeeds and state.rounds.size() == 0 {
    every candidate, row in result.round.sheet.after.rows {
      row.votes == piles.first_preferences(candidate, state.valid_papers()) * one_vote
    }
  }

  state.check_phase(:sealed)
  slate = state.slate()
  drawn: Size? = if draw is some(lot) { papers.position_of(lot.candidate, slate) } else { none }
  seats = state.election?.seats else panic("the box was opened with no election")
  saved = List.filled_by(state.rounds.size(), at => {
    state.rounds.get(at + 1) else panic("the rounds are numbered from 1")
  })

  if saved.is_empty() and drawn is not none { fail refusal_for(:needs_no_lot) }

  rankings = state.valid_rankings()
  var (recount, first) = count.start(rankings, slate.size, seats)
  previous = saved.last()
    else return Counted { previous: none, round: Round { sheet: first, draw: none } }
  catch_up(edit recount, first, saved)
  sheet = recount.advance(drawn) catch halt { fail refusal_for(halt) }
  Counted { previous, round: Round { sheet, draw: draw?.how } }
}

// Takes a count that has just begun through the saved rounds, with the lots that were drawn then.
fn catch_up(edit recount: Count, first: Sheet, saved: [Round]) {
  proved require recount.ends_with(first) and not saved.is_empty()

  claim recount.ends_with(saved[saved.size - 1].sheet)
  claim saved[saved.size - 1].sheet.valid_papers == first.valid_papers

  if first != saved[0].sheet { mismatch() }
  for at in 1..saved.size {
    invariant recount.ends_with(saved[at - 1].sheet)
    invariant saved[at - 1].sheet.valid_papers == first.valid_papers

    sheet = recount.advance(saved[at].sheet.drawn()) catch _ { mismatch() }
    if sheet != saved[at].sheet { mismatch() }
  }
}

fn mismatch() -> never { panic("a saved sheet doesn't match a recount of the papers") }

fn refusal_for(halt: Halt) -> Refusal {
  match halt {
    :finished => Refusal(:phase, "the count is complete")
    :needs_lot =>
      Refusal(:tie, "draw lots among those named in STATUS, and enter the result with LOT")
    :needs_no_lot => Refusal(:phase, "there's no tie that needs lots")
    :not_in_tie => Refusal(:mismatch, "that candidate isn't in the tie")
  }
}

// Returns the words for the record.
pub fn save(edit state: State, counted: Counted) -> Text {
  round = counted.round
  state.add_round(counted.previous, round)
  what: Text = "counted round {round.sheet.round}"
  if round.sheet.drawn() is some(candidate) and round.draw is some(how) {
    return "drew {state.slate()[candidate].code} by lot ({how}), and {what}"
  }

  what
}
