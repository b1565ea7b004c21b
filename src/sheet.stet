// What one round of the count did. Amounts are in hundred-thousandths of a vote.
import ./choice { Choice, Next }
import ./tally { one_vote, Tally }
import ./terms { Seats }

// What one paper is worth.
pub type Value = Size where it <= one_vote

// Papers that moved together, and the value of each before and after. `to` is none if they were
// exhausted.
pub data Bundle { to: Size?, was: Value, now: Value, papers: Size }

pub data Sheet {
  round: Int,
  valid_papers: Size,
  seats: Seats,
  quota: Size,
  choice: Choice?,  // This is none in the first round, which sorts the papers by first preference.
  bundles: List<Bundle>,
  before: Tally,
  after: Tally,
  next: Next,
}
  where after.rows.sum(row => i128(row.votes)) + after.exhausted + after.lost
    == i128(valid_papers) * one_vote

// The candidate who was drawn, if this round needed lots.
pub fn Sheet.drawn(self) -> Size? {
  if @choice is some(Choice { candidate, grounds: :lot(_), .. }) { candidate } else { none }
}
