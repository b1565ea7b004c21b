// Moves papers between the candidates' piles, and keeps the tally in step with them.
import ./papers { Ranking }
import ./sheet { Bundle, Value }
import ./tally { one_vote, Row, Tally }

// `at` is the paper's position among the valid papers.
pub data Held { at: Size, value: Value }

pub type Pile = List<Held>

pub spec fn worth(pile: [Held]) -> Int { pile.sum(paper => paper.value) }

// The candidate's standing is the same. Their total has risen by just what their new papers are
// worth, and not at all if they're no longer in the running.
pub spec fn only_received(was: Row, old_pile: [Held], now: Row, pile: [Held]) -> Bool {
  now.standing == was.standing
    and now.votes - was.votes == worth(pile) - worth(old_pile)
    and if was.standing is :continuing { now.votes >= was.votes } else { now.votes == was.votes }
}

pub spec fn all_only_received(was: Tally, old_piles: [Pile], now: Tally, piles: [Pile]) -> Bool {
  now.rows.size == was.rows.size
    and piles.size == was.rows.size
    and old_piles.size == was.rows.size
    and every candidate in 0..piles.size {
      only_received(
        was.rows[candidate],
        old_piles[candidate],
        now.rows[candidate],
        piles[candidate],
      )
    }
}

pub spec fn is_running(rows: [Row], candidate: Int) -> Bool {
  rows.get(candidate) is some(row) and row.standing is :continuing
}

// Who gets a paper that leaves `from`: the first on it who is still in the running.
pub spec fn heir(ranking: [u8], rows: [Row], from: Int) -> Int? {
  Int(try ranking.first_where(choice => choice != from and is_running(rows, choice)))
}

// A paper keeps its whole value if its holder keeps nothing. Otherwise its share is rounded down.
pub spec fn share(value: Int, kept: Int, total: Int) -> Int {
  if kept == 0 or total == 0 { value } else { value * (total - kept) / total }
}

// A paper on its way from one pile to another, with its new value.
pub spec data Move { at: Int, value: Int, to: Int? }

// What the rules do with each paper of a candidate who keeps `kept` of their votes.
pub spec fn moves(pile: [Held], rankings: [Ranking], rows: [Row], from: Int, kept: Int) -> [Move] {
  total = rows.get(from)?.votes else 0
  pile.map(paper => Move {
    at: paper.at,
    value: share(paper.value, kept, total),
    to: if rankings.get(paper.at) is some(ranking) { heir(ranking, rows, from) } else { none },
  })
}

// Excluding a candidate doesn't change where their own papers go.
pub proof fn moves_ignore_holder(
  pile: [Held],
  rankings: [Ranking],
  was: [Row],
  now: [Row],
  from: Int,
  kept: Int,
) {
  require now.size == was.size and every candidate, row in now {
    row == was[candidate] or (candidate == from and row.votes == was[candidate].votes)
  }

  claim moves(pile, rankings, now, from, kept) == moves(pile, rankings, was, from, kept)
}

pub spec fn votes_for(to: Int?, moved: [Move]) -> Int {
  moved.sum(move => if move.to == to { move.value } else { 0 })
}

// The pile has gained just the papers that were bound for its candidate, at their new values.
pub spec fn has_gained(old_pile: [Held], pile: [Held], candidate: Int, moved: [Move]) -> Bool {
  as_moves(pile, candidate)
    == as_moves(old_pile, candidate) + moved.filter(move => move.to == some(candidate))
}

spec fn as_moves(pile: [Held], candidate: Int) -> [Move] {
  pile.map(paper => Move { at: paper.at, value: paper.value, to: candidate })
}

// No paper counts for someone whom the voter left off, or put below a candidate who could still
// use it.
pub spec fn respect_voters(piles: [Pile], rankings: [Ranking], rows: [Row]) -> Bool {
  every holder, pile in piles {
    every paper in pile {
      rankings.get(paper.at) is some(ranking) and respects(ranking, holder, rows)
    }
  }
}

spec fn respects(ranking: [u8], holder: Int, rows: [Row]) -> Bool {
  any rank in 0..ranking.size {
    ranking[rank] == holder and every higher in ranking[..rank] { not is_running(rows, higher) }
  }
}

// That stays true, since nobody comes back into the running.
pub proof fn respect_lasts(piles: [Pile], rankings: [Ranking], was: [Row], now: [Row]) {
  require respect_voters(piles, rankings, was) and now.size == was.size
  require every candidate, row in now {
    row.standing is not :continuing or was[candidate].standing is :continuing
  }

  claim respect_voters(piles, rankings, now)
}

// Returns the paper's highest preference who is still in the running, or none if it's exhausted.
fn next_preference(ranking: [u8], rows: [Row]) -> Size? {
  claim (result is none) == every choice in ranking { not is_running(rows, choice) }
  claim if result is some(to) {
    is_running(rows, to) and any rank in 0..ranking.size {
      ranking[rank] == to and every higher in ranking[..rank] { not is_running(rows, higher) }
    }
  }

  rank = try ranking.find_where(choice => rows[choice].is_continuing())
  Int(ranking[rank])
}

// A paper's share of the `leaving` votes that its holder, who has `total`, gives up.
fn value_after(value: Value, leaving: Size, total: Size) -> Value {
  require leaving <= total

  // It's the exact share, rounded down, so a paper never gains value.
  claim if total > 0 { result * total <= value * leaving < (result + 1) * total }
  claim result <= value
  claim if leaving == total { result == value }

  if leaving == total { value } else { value * leaving / total }
}

pub spec fn is_first_on(ranking: [u8], candidate: Int) -> Bool {
  ranking.size > 0 and ranking[0] == candidate
}

pub spec fn first_preferences(candidate: Int, rankings: [Ranking]) -> Int {
  rankings.count(ranking => is_first_on(ranking, candidate))
}

// The pile has each paper that puts its candidate first, once, at a whole vote. It has no other.
pub spec fn holds_firsts(pile: [Held], candidate: Int, rankings: [Ranking]) -> Bool {
  (every paper in pile { paper.value == one_vote })
    and pile.map(paper => Int(paper.at)) == range_list(0, rankings.size)
      .filter(at => rankings.get(at) is some(ranking) and is_first_on(ranking, candidate))
}

// Gives each paper to its first preference.
pub fn deal(edit tally: Tally, edit piles: List<Pile>, rankings: [Ranking]) -> List<Bundle> {
  proved require piles.size == tally.rows.size
  proved require every row in tally.rows { row.standing is :continuing }
  proved require every pile in piles { pile.is_empty() }

  claim tally.all_votes() == (old tally).all_votes() + rankings.size * one_vote
  claim tally.lost == old tally.lost
  claim all_only_received(old tally, old piles, tally, piles)
  claim tally.exhausted == old tally.exhausted
  claim respect_voters(piles, rankings, tally.rows)
  claim every candidate in 0..piles.size { holds_firsts(piles[candidate], candidate, rankings) }
  claim every candidate, row in tally.rows {
    row.votes
      == (old tally).rows[candidate].votes + first_preferences(candidate, rankings) * one_vote
  }

  var working = Working {}
  for at, ranking in rankings {
    invariant tally.rows.size == old tally.rows.size and piles.size == old piles.size
    invariant every row in tally.rows { row.standing is :continuing }
    invariant respect_voters(piles, rankings, tally.rows)
    invariant every candidate in 0..piles.size {
      piles[candidate].map(paper => Int(paper.at))
        == range_list(0, at).filter(i => rankings.get(i) is some(r) and is_first_on(r, candidate))
    }

    invariant every pile in piles {
      every paper in pile { paper.value == one_vote }
    }

    invariant every candidate, row in tally.rows {
      row.votes
        == (old tally).rows[candidate].votes
          + first_preferences(candidate, rankings[..at]) * one_vote
    }

    to = place(edit tally, edit piles, Held { at, value: one_vote }, ranking)
    prove ranking.size > 0
    prove to == some(Int(ranking[0]))
    working.note(to, one_vote, one_vote)
  }

  working.bundles()
}

// Passes on all of a candidate's papers, and leaves them with `kept` votes. That's the quota for a
// winner, and nothing for someone who's excluded.
pub fn transfer(
  edit tally: Tally,
  edit piles: List<Pile>,
  rankings: [Ranking],
  from: Size,
  kept: Size,
) -> List<Bundle> {
  proved require piles.size == tally.rows.size and from < piles.size
  proved require tally.rows[from].standing is not :continuing
  proved require tally.rows[from].votes == worth(piles[from])
  proved require respect_voters(piles, rankings, tally.rows)

  claim respect_voters(piles, rankings, tally.rows)
  claim tally.all_votes() == (old tally).all_votes()
  claim tally.rows.size == old tally.rows.size and piles.size == old piles.size
  claim tally.rows[from] == Row { standing: (old tally).rows[from].standing, votes: kept }
  claim every other in 0..piles.size {
    other == from
      or only_received((old tally).rows[other], (old piles)[other], tally.rows[other], piles[other])
  }

  // Each paper goes to its next preference, at its share of the votes, and no other paper moves.
  spec moved = moves((old piles)[from], rankings, (old tally).rows, from, kept)
  claim piles[from].is_empty()
  claim tally.exhausted == old tally.exhausted + votes_for(none, moved)
  claim every other in 0..piles.size {
    other == from or has_gained((old piles)[other], piles[other], other, moved)
  }

  claim every other in 0..piles.size {
    other == from
      or tally.rows[other].votes == (old tally).rows[other].votes + votes_for(other, moved)
  }

  // The loss can't hide mislaid votes. An exclusion has none, and a surplus has at most a
  // hundred-thousandth for each paper.
  claim 0 <= tally.lost - old tally.lost <= if kept == 0 { 0 } else { (old piles)[from].size }

  total = tally.rows[from].votes
  leaving: Size = total - kept
  pile = replace(edit piles[from], [])
  tally.rows[from].votes = kept

  var passed = 0, working = Working {}
  for done, paper in pile {
    invariant if kept == 0 {
      passed == worth(pile[..done])
    } else {
      passed * total <= worth(pile[..done]) * leaving <= (passed + done) * total
    }

    invariant every other in 0..piles.size {
      tally.rows[other].standing == (old tally).rows[other].standing
    }

    invariant tally.exhausted == old tally.exhausted + votes_for(none, moved[..done])
    invariant every other in 0..piles.size {
      other == from or has_gained((old piles)[other], piles[other], other, moved[..done])
    }

    invariant every other in 0..piles.size {
      other == from
        or tally.rows[other].votes
          == (old tally).rows[other].votes + votes_for(other, moved[..done])
    }

    value = value_after(paper.value, leaving, total)
    to = place(edit tally, edit piles, Held { at: paper.at, value }, rankings[paper.at])
    prove if to is some(holder) { respects(rankings[paper.at], holder, (old tally).rows) }
    prove moved[done].value == value
    prove moved[done].to == to
    prove moved[..done + 1] == moved[..done] + [moved[done]]
    passed += value
    working.note(to, paper.value, value)
  }

  tally.lost += leaving - passed
  proof respect_lasts(piles, rankings, (old tally).rows, tally.rows)
  working.bundles()
}

// Returns who got the paper.
fn place(edit tally: Tally, edit piles: List<Pile>, paper: Held, ranking: Ranking) -> Size? {
  proved require piles.size == tally.rows.size
  claim tally.all_votes() == (old tally).all_votes() + paper.value and tally.lost == old tally.lost
  claim all_only_received(old tally, old piles, tally, piles)
  claim result == next_preference(ranking, (old tally).rows)
  claim tally.exhausted == old tally.exhausted + if result is none { paper.value } else { 0 }
  claim every candidate in 0..piles.size {
    if result == some(candidate) {
      piles[candidate] == (old piles)[candidate] + [paper]
        and tally.rows[candidate].votes == (old tally).rows[candidate].votes + paper.value
    } else {
      piles[candidate] == (old piles)[candidate]
        and tally.rows[candidate] == (old tally).rows[candidate]
    }
  }

  to = next_preference(ranking, tally.rows) else {
    tally.exhausted += paper.value
    return none
  }

  tally.rows[to].votes += paper.value
  piles[to].push(paper)
  to
}

// Counts the papers that moved alike, so that observers can check the sums.
type Working { counts: Map<(Size?, Value, Value), Int> = Map() }

fn Working.note(edit self, to: Size?, was: Value, now: Value) { @counts.increment((to, was, now)) }

// They're in the order of the slate, with the exhausted last.
fn Working.bundles(self) -> List<Bundle> {
  @counts
    .map(((to, was, now), papers) => Bundle { to, was, now, papers })
    .sorted_by(bundle => (bundle.to is none, bundle.to else 0, -bundle.was))
}
