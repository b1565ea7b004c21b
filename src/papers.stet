// Ballot papers, as they're kept in the box. Nothing on one says who cast it.
import ./reply { Refusal }
import ./terms { Candidate, Code, max_candidates, Remark }

// Candidates in order of preference, each as their position on the slate.
pub type Ranking = List<u8> where is_ranking(it)

// A doubtful paper has the clerk's description of what's on it.
pub type Paper = ranked(Ranking) | doubtful(Remark)

// One clerk's keying of a batch, whether it's the first or a check.
pub data Batch { clerk: Text, papers: List<Paper> }

// The two batches differ at most in the rankings on their ordinary papers.
pub spec fn Batch.looks_like(self, other: Batch) -> Bool {
  @clerk == other.clerk and @papers.size == other.papers.size and every at, paper in @papers {
    paper == other.papers[at] or (paper is :ranked(_) and other.papers[at] is :ranked(_))
  }
}

// Returns the note on each doubtful paper, and none for each ordinary one.
pub fn Batch.notes(self) -> List<Remark?> {
  @papers.map(paper => if paper is :doubtful(note) { some(note) } else { none })
}

// Returns, for each paper, whether the check has another ranking for it.
pub fn Batch.differences(self, check: Batch) -> List<Bool> {
  require check.papers.size == @papers.size

  List.filled_by(@papers.size, at => is_difference(@papers[at], check.papers[at]))
}

pub fn is_difference(first: Paper?, second: Paper?) -> Bool {
  first is some(:ranked(_)) and second is some(:ranked(_)) and first != second
}

// Returns the note on each paper that only the checker doubts, and none for each other one.
pub fn Batch.new_notes(self, check: Batch) -> List<Remark?> {
  require check.papers.size == @papers.size

  List.filled_by(@papers.size, at => {
    if @papers[at] is :ranked(_) and check.papers[at] is :doubtful(note) {
      some(note)
    } else {
      none
    }
  })
}

// Returns the note on a paper that either clerk doubts, which is the first clerk's if both do.
pub fn note_on(first: Paper?, second: Paper?) -> Remark? {
  match (first, second) {
    (some(:doubtful(note)), _) | (some(:ranked(_)), some(:doubtful(note))) => note
    else => none
  }
}

pub proof fn alike_in_doubts(one: Batch, other: Batch) {
  require one.looks_like(other)

  claim one.notes() == other.notes()
}

pub proof fn alike_in_new_doubts(one: Batch, other: Batch, ours: Batch, theirs: Batch) {
  require one.looks_like(other) and ours.looks_like(theirs) and one.papers.size == ours.papers.size

  claim one.new_notes(ours) == other.new_notes(theirs)
}

// A paper's batch, and its number there, from 1. It's written as b1/3.
pub type PaperId = (Code, Int)

pub type Ruling = accepted(Ranking) | rejected

// A paper's first keying is its batch's, and its second is the check's.
pub type Side = first | second

// How the officer settled a difference. A ruling is for when neither keying is right.
pub type Decision = stands(Side) | ruled(Ruling)

fn is_ranking(choices: [u8]) -> Bool {
  var is_ranked = [false; max_candidates]
  for choice in choices {
    if choice >= max_candidates or is_ranked[choice] { return false }
    is_ranked[choice] = true
  }

  not choices.is_empty()
}

// Whether the ranking has just these candidates, in this order.
pub spec fn reads_as(ranking: [u8], codes: [Code], slate: [Candidate]) -> Bool {
  ranking.size == codes.size
    and every rank, choice in ranking { slate.get(choice)?.code == some(codes[rank]) }
}

pub fn ranking_of(codes: [Code], slate: [Candidate]) -> Ranking {
  claim if succeeds { reads_as(result, codes, slate) }

  choices = codes.map(code => u8(position_of(code, slate)))
  Ranking.of(choices) else fail Refusal(:usage, "rank one or more candidates, each only once")
}

pub fn position_of(code: Code, slate: [Candidate]) -> Size {
  claim if slate.find_where(candidate => candidate.code == code) is some(at) {
    succeeds and result == at
  } else {
    fails
  }

  slate.find_where(candidate => candidate.code == code)
    else fail Refusal(:missing, "there's no candidate {code}")
}

pub fn Paper.describe(self, slate: [Candidate]) -> Text {
  match self {
    :ranked(ranking) => describe_ranking(ranking, slate)
    :doubtful(note) => "doubtful: {note}"
  }
}

pub fn describe_ranking(ranking: Ranking, slate: [Candidate]) -> Text {
  ranking.map(choice => slate[choice].code).join(" ")
}

pub fn describe_id(id: PaperId) -> Text { "{id.0}/{id.1}" }
