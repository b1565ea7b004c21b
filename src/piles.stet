// Moves papers between the candidates' piles, and keeps the tally in step with them.
import ./papers { Ranking }
import ./sheet { Bundle, Value }
import ./tally { one_vote, Row, Tally }

// `at` is the paper's position among the valid papers.
pub data Held { at: Size, value: Value }

pub type Pile = List<Held>

// Returns the paper's highest preference who is still in the running, or none if it's exhausted.
fn next_preference(ranking: [u8], rows: [Row]) -> Size? {
  for choice in ranking {
    if rows[choice].is_continuing() { return choice }
  }

  none
}

// A paper's share of the `leaving` votes that its holder, who has `total`, gives up.
fn value_after(value: Value, leaving: Size, total: Size) -> Value {
  require leaving <= total

  if leaving == total { value } else { value * leaving / total }
}

// Gives each paper to its first preference.
pub fn deal(edit tally: Tally, edit piles: List<Pile>, rankings: [Ranking]) -> List<Bundle> {
  var working = Working {}
  for at, ranking in rankings {
    to = place(edit tally, edit piles, Held { at, value: one_vote }, ranking)
    working.note(to, one_vote, one_vote)
  }

  working.bundles()
}

// Passes on all of a candidate's papers, and leaves them with `kept` votes. That's the quota for a
// winner, and nothing for someone who's excluded.
pub fn transfer(
  edit tally: Tally,
  edit piles: List<Pile>,
  rankings: [Ranking],
  from: Size,
  kept: Size,
) -> List<Bundle> {
  total = tally.rows[from].votes
  leaving: Size = total - kept
  pile = replace(edit piles[from], [])
  tally.rows[from].votes = kept

  var passed = 0, working = Working {}
  for paper in pile {
    value = value_after(paper.value, leaving, total)
    to = place(edit tally, edit piles, Held { at: paper.at, value }, rankings[paper.at])
    passed += value
    working.note(to, paper.value, value)
  }

  tally.lost += leaving - passed
  working.bundles()
}

// Returns who got the paper.
fn place(edit tally: Tally, edit piles: List<Pile>, paper: Held, ranking: Ranking) -> Size? {
  to = next_preference(ranking, tally.rows) else {
    tally.exhausted += paper.value
    return none
  }

  tally.rows[to].votes += paper.value
  piles[to].push(paper)
  to
}

// Counts the papers that moved alike, so that observers can check the sums.
type Working { counts: Map<(Size?, Value, Value), Int> = Map() }

fn Working.note(edit self, to: Size?, was: Value, now: Value) { @counts.increment((to, was, now)) }

// They're in the order of the slate, with the exhausted last.
fn Working.bundles(self) -> List<Bundle> {
  @counts
    .map(((to, was, now), papers) => Bundle { to, was, now, papers })
    .sorted_by(bundle => (bundle.to is none, bundle.to else 0, -bundle.was))
}
