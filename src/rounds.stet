// Works out the next round of a saved election. Only the sheets are saved, and not the piles, so
// each round begins with a recount from the sealed papers, which has to match the earlier sheets.
import ./choice { Totals }
import ./count { Count, Halt }
import ./papers
import ./piles
import ./protocol { Draw }
import ./reply { Refusal }
import ./sheet { Sheet }
import ./state { Round, State }
import ./tally { one_vote }

// A round that has been worked out and not yet saved, with the one that it comes after.
pub type Counted { pub readonly previous: Round?, pub readonly round: Round }
  claim @round.follows(@previous)

pub fn next_round(state: State, draw: Draw?) -> Counted {
  // The sheet is the latest from one count, which is of the sealed box's valid papers.
  claim count.start.calls.size <= 1
  claim before count.start(rankings, candidate_count, seats) {
    rankings == state.valid_papers()
      and candidate_count == state.candidates.size()
      and some(seats) == state.election?.seats
  }

  claim if succeeds {
    if state.rounds.size() == 0 {
      last count.start returned (_, first) and first == result.round.sheet
    } else {
      last count.Count.advance returned latest and latest == result.round.sheet
    }
  }

  claim if succeeds { result.round.sheet.valid_papers == state.valid_papers().size }
  claim if succeeds and state.rounds.size() == 0 {
    every candidate, row in result.round.sheet.after.rows {
      row.votes == piles.first_preferences(candidate, state.valid_papers()) * one_vote
    }
  }

  // Whose votes move is settled by the sheets that observers have seen, or else by the lot that the
  // officer entered.
  claim if succeeds and result.round.sheet.choice is some(chosen) {
    shown = result.round.sheet
    count.is_fair(chosen, shown.before.rows, shown.quota, totals_of(state.saved_rounds()))
  }

  claim if succeeds {
    match draw {
      none => result.round.draw is none
      some(lot) => result.round.draw == some(lot.how)
        and result.round.sheet.drawn() is some(candidate)
        and state.slate().get(candidate)?.code == some(lot.candidate)
    }
  }

  // Nothing else holds the count up.
  claim if state.phase is :sealed and state.rounds.size() == 0 and draw is none { succeeds }
  claim if state.phase is :sealed and state.saved_rounds().last() is some(latest) {
    match (latest.sheet.next, draw) {
      (:ready(_), none) => succeeds
      (:tied(_, tied), some(lot)) => succeeds
        == (state.slate().find_where(candidate => candidate.code == lot.candidate) is some(at)
          and tied.has(at)
          and is_for_latest(lot, at, state.saved_rounds()))
      else => fails
    }
  }

  state.ensure_phase(:sealed)
  slate = state.slate()
  drawn: Size? = if draw is some(lot) { papers.position_of(lot.candidate, slate) } else { none }
  seats = state.election?.seats else panic("the box was opened with no election")
  saved = state.saved_rounds()
  if saved.is_empty() and drawn is not none { fail refusal_for(:needs_no_lot) }

  rankings = state.valid_rankings()
  var (recount, first) = count.start(rankings, slate.size, seats)
  previous = saved.last()
    else return Counted { previous: none, round: Round { sheet: first, draw: none } }
  catch_up(edit recount, first, saved)
  sheet = count_on(edit recount, previous.sheet, drawn)
  if draw is some(lot) and drawn is some(candidate) and not is_for_latest(lot, candidate, saved) {
    fail ask_for_round(lot, sheet.round)
  }

  Counted { previous, round: Round { sheet, draw: draw?.how } }
}

// Whether the lot can only be meant for the latest sheet. When one of three is drawn, the other two
// may still be level, and a second result for the first drawing would fit their tie as well.
fn is_for_latest(lot: Draw, drawn: Size, saved: [Round]) -> Bool {
  claim if lot.round == some(saved.size + 1) { result }

  if lot.round is some(round) { return round - 1 == saved.size }
  every at, round in saved {
    at == saved.size - 1 or not (round.sheet.next is :tied(_, tied) and tied.has(drawn))
  }
}

// A lot that can settle one tie can't settle a later one, however late it arrives.
pub proof fn a_lot_fits_one_tie(earlier: State, later: State, lot: Draw) {
  require earlier.slate() == later.slate()

  claim if earlier.saved_rounds() returns first
      and later.saved_rounds() returns all
      and first.size < all.size
      and all[..first.size] == first
      and takes(earlier, lot) returns was_taken
      and takes(later, lot) returns is_taken {
    not (was_taken and is_taken)
  }
}

fn takes(state: State, lot: Draw) -> Bool {
  _ = next_round(state, lot) catch _ { return false }
  true
}

spec fn totals_of(saved: [Round]) -> [Totals] { saved.map(round => count.totals_on(round.sheet)) }

// Takes a count that has just begun through the saved rounds, with the lots that were drawn then.
fn catch_up(edit recount: Count, first: Sheet, saved: [Round]) {
  proved require recount.ends_with(first) and not saved.is_empty()
  proved require recount.rounds() == [count.totals_on(first)]

  claim recount.ends_with(saved[saved.size - 1].sheet) and recount.rounds() == totals_of(saved)
  claim saved[saved.size - 1].sheet.valid_papers == first.valid_papers

  if first != saved[0].sheet { mismatch() }
  for at in 1..saved.size {
    invariant recount.ends_with(saved[at - 1].sheet) and recount.rounds() == totals_of(saved[..at])

    sheet = recount.advance(saved[at].sheet.drawn()) catch _ { mismatch() }
    if sheet != saved[at].sheet { mismatch() }
  }
}

// Counts the round after `latest`.
fn count_on(edit recount: Count, latest: Sheet, drawn: Size?) -> Sheet {
  proved require recount.ends_with(latest)

  claim succeeds == match (latest.next, drawn) {
    (:ready(_), none) => true
    (:tied(_, tied), some(candidate)) => tied.has(candidate)
    else => false
  }

  recount.advance(drawn) catch halt { fail refusal_for(halt) }
}

fn mismatch() -> never { panic("a saved sheet doesn't match a recount of the papers") }

fn refusal_for(halt: Halt) -> Refusal {
  match halt {
    :finished => Refusal(:phase, "the count is complete")
    :needs_lot =>
      Refusal(:tie, "draw lots among those named in STATUS, and enter the result with LOT")
    :needs_no_lot => Refusal(:phase, "there's no tie that needs lots")
    :not_in_tie => Refusal(:mismatch, "that candidate isn't in the tie")
  }
}

fn ask_for_round(lot: Draw, due: Int) -> Refusal {
  advice = "If you drew it for that round, write LOT {lot.candidate} {due}: how it was drawn"
  Refusal(:tie, "that lot may be for another tie than round {due}'s. {advice}")
}

// Returns the words for the record.
pub fn save(edit state: State, counted: Counted) -> Text {
  // It's saved just as it was worked out, unless another round got there first.
  spec number = counted.round.sheet.round
  claim if succeeds { state.rounds.row(number) == some(counted.round) }
  claim succeeds
    == (old state.phase is :sealed
      and number == (old state).rounds.size() + 1
      and (old state).rounds.row(number - 1) == counted.previous)

  round = counted.round
  state.add_round(counted.previous, round)
  what: Text = "counted round {round.sheet.round}"
  if round.sheet.drawn() is some(candidate) and round.draw is some(how) {
    return "drew {state.slate()[candidate].code} by lot ({how}), and {what}"
  }

  what
}
