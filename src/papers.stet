// Ballot papers, as they're kept in the box. Nothing on one says who cast it.
import ./reply { Refusal }
import ./terms { Candidate, Code, max_candidates, Remark }

// Candidates in order of preference, each as their position on the slate.
pub type Ranking = List<u8> where is_ranking(it)

// A doubtful paper has the clerk's description of what's on it.
pub type Paper = ranked(Ranking) | doubtful(Remark)

pub data Batch { clerk: Text, papers: List<Paper> }

// The two batches differ at most in the rankings on their ordinary papers.
pub spec fn Batch.looks_like(self, other: Batch) -> Bool {
  @clerk == other.clerk and @papers.size == other.papers.size and every at, paper in @papers {
    paper == other.papers[at] or (paper is :ranked(_) and other.papers[at] is :ranked(_))
  }
}

// Returns the note on each doubtful paper, and none for each ordinary one.
pub fn Batch.notes(self) -> List<Remark?> {
  @papers.map(paper => if paper is :doubtful(note) { some(note) } else { none })
}

pub proof fn alike_in_doubts(one: Batch, other: Batch) {
  require one.looks_like(other)

  claim one.notes() == other.notes()
}

// A paper's batch, and its number there, from 1. It's written as b1/3.
pub type PaperId = (Code, Int)

pub type Ruling = accepted(Ranking) | rejected

fn is_ranking(choices: [u8]) -> Bool {
  var is_ranked = [false; max_candidates]
  for choice in choices {
    if choice >= max_candidates or is_ranked[choice] { return false }
    is_ranked[choice] = true
  }

  not choices.is_empty()
}

// Whether the ranking has just these candidates, in this order.
pub spec fn reads_as(ranking: [u8], codes: [Code], slate: [Candidate]) -> Bool {
  ranking.size == codes.size
    and every rank, choice in ranking { slate.get(choice)?.code == some(codes[rank]) }
}

pub fn ranking_of(codes: [Code], slate: [Candidate]) -> Ranking {
  claim if succeeds { reads_as(result, codes, slate) }

  choices = codes.map(code => u8(position_of(code, slate)))
  Ranking.of(choices) else fail Refusal(:usage, "rank one or more candidates, each only once")
}

pub fn position_of(code: Code, slate: [Candidate]) -> Size {
  claim if slate.find_where(candidate => candidate.code == code) is some(at) {
    succeeds and result == at
  } else {
    fails
  }

  slate.find_where(candidate => candidate.code == code)
    else fail Refusal(:missing, "there's no candidate {code}")
}

pub fn Paper.describe(self, slate: [Candidate]) -> Text {
  match self {
    :ranked(ranking) => describe_ranking(ranking, slate)
    :doubtful(note) => "doubtful: {note}"
  }
}

pub fn describe_ranking(ranking: Ranking, slate: [Candidate]) -> Text {
  ranking.map(choice => slate[choice].code).join(" ")
}

pub fn describe_id(id: PaperId) -> Text { "{id.0}/{id.1}" }
