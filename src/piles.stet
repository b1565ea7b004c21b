// Moves papers between the candidates' piles, and keeps the tally in step with them.
import ./papers { Ranking }
import ./sheet { Bundle, Value }
import ./tally { one_vote, Row, Tally }

// `at` is the paper's position among the valid papers.
pub data Held { at: Size, value: Value }

pub type Pile = List<Held>

pub spec fn worth(pile: [Held]) -> Int { pile.sum(paper => paper.value) }

// The candidate's standing is the same. Their total has risen by just what their new papers are
// worth, and not at all if they're no longer in the running.
pub spec fn only_received(was: Row, old_pile: [Held], now: Row, pile: [Held]) -> Bool {
  now.standing == was.standing
    and now.votes - was.votes == worth(pile) - worth(old_pile)
    and if was.standing is :continuing { now.votes >= was.votes } else { now.votes == was.votes }
}

pub spec fn all_only_received(was: Tally, old_piles: [Pile], now: Tally, piles: [Pile]) -> Bool {
  now.rows.size == was.rows.size
    and piles.size == was.rows.size
    and old_piles.size == was.rows.size
    and every candidate in 0..piles.size {
      only_received(
        was.rows[candidate],
        old_piles[candidate],
        now.rows[candidate],
        piles[candidate],
      )
    }
}

spec fn is_running(rows: [Row], candidate: Int) -> Bool {
  rows.get(candidate) is some(row) and row.standing is :continuing
}

// Returns the paper's highest preference who is still in the running, or none if it's exhausted.
fn next_preference(ranking: [u8], rows: [Row]) -> Size? {
  claim (result is none) == every choice in ranking { not is_running(rows, choice) }
  claim if result is some(to) {
    is_running(rows, to) and any rank in 0..ranking.size {
      ranking[rank] == to and every higher in ranking[..rank] { not is_running(rows, higher) }
    }
  }

  rank = try ranking.find_where(choice => rows[choice].is_continuing())
  Int(ranking[rank])
}

// A paper's share of the `leaving` votes that its holder, who has `total`, gives up.
fn value_after(value: Value, leaving: Size, total: Size) -> Value {
  require leaving <= total

  // It's the exact share, rounded down, so a paper never gains value.
  claim if total > 0 { result * total <= value * leaving < (result + 1) * total }
  claim result <= value
  claim if leaving == total { result == value }

  if leaving == total { value } else { value * leaving / total }
}

// Gives each paper to its first preference.
pub fn deal(edit tally: Tally, edit piles: List<Pile>, rankings: [Ranking]) -> List<Bundle> {
  proved require piles.size == tally.rows.size
  claim tally.all_votes() == (old tally).all_votes() + rankings.size * one_vote
  claim tally.lost == old tally.lost
  claim all_only_received(old tally, old piles, tally, piles)

  var working = Working {}
  for at, ranking in rankings {
    to = place(edit tally, edit piles, Held { at, value: one_vote }, ranking)
    working.note(to, one_vote, one_vote)
  }

  working.bundles()
}

// Passes on all of a candidate's papers, and leaves them with `kept` votes. That's the quota for a
// winner, and nothing for someone who's excluded.
pub fn transfer(
  edit tally: Tally,
  edit piles: List<Pile>,
  rankings: [Ranking],
  from: Size,
  kept: Size,
) -> List<Bundle> {
  proved require piles.size == tally.rows.size and from < piles.size
  proved require tally.rows[from].standing is not :continuing
  proved require tally.rows[from].votes == worth(piles[from])

  claim tally.all_votes() == (old tally).all_votes()
  claim tally.rows.size == old tally.rows.size and piles.size == old piles.size
  claim tally.rows[from] == Row { standing: (old tally).rows[from].standing, votes: kept }
  claim every other in 0..piles.size {
    other == from
      or only_received((old tally).rows[other], (old piles)[other], tally.rows[other], piles[other])
  }

  // The loss can't hide mislaid votes. An exclusion has none, and a surplus has at most a
  // hundred-thousandth for each paper.
  claim 0 <= tally.lost - old tally.lost <= if kept == 0 { 0 } else { (old piles)[from].size }

  total = tally.rows[from].votes
  leaving: Size = total - kept
  pile = replace(edit piles[from], [])
  tally.rows[from].votes = kept

  var passed = 0, working = Working {}
  for done, paper in pile {
    invariant if kept == 0 {
      passed == worth(pile[..done])
    } else {
      passed * total <= worth(pile[..done]) * leaving <= (passed + done) * total
    }

    value = value_after(paper.value, leaving, total)
    to = place(edit tally, edit piles, Held { at: paper.at, value }, rankings[paper.at])
    passed += value
    working.note(to, paper.value, value)
  }

  tally.lost += leaving - passed
  working.bundles()
}

// Returns who got the paper.
fn place(edit tally: Tally, edit piles: List<Pile>, paper: Held, ranking: Ranking) -> Size? {
  proved require piles.size == tally.rows.size
  claim tally.all_votes() == (old tally).all_votes() + paper.value and tally.lost == old tally.lost
  claim all_only_received(old tally, old piles, tally, piles)

  to = next_preference(ranking, tally.rows) else {
    tally.exhausted += paper.value
    return none
  }

  tally.rows[to].votes += paper.value
  piles[to].push(paper)
  to
}

// Counts the papers that moved alike, so that observers can check the sums.
type Working { counts: Map<(Size?, Value, Value), Int> = Map() }

fn Working.note(edit self, to: Size?, was: Value, now: Value) { @counts.increment((to, was, now)) }

// They're in the order of the slate, with the exhausted last.
fn Working.bundles(self) -> List<Bundle> {
  @counts
    .map(((to, was, now), papers) => Bundle { to, was, now, papers })
    .sorted_by(bundle => (bundle.to is none, bundle.to else 0, -bundle.was))
}
