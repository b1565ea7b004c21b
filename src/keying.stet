// The batch or check that a clerk is typing. It belongs to their connection, and reaches the box
// only when it's whole.
import ./papers { Paper }
import ./protocol { Keystroke }
import ./reply { Refusal }
import ./state { State }
import ./terms { BatchSize, Candidate, Code, max_batch_size }

// `expected` is the clerk's hand count of the papers, which catches one that's skipped or keyed
// twice. In a check, it's the batch's size.
data Draft {
  label: Code,
  is_check: Bool,
  expected: BatchSize,
  slate: List<Candidate>,
  papers: List<Paper> = [],
}

pub type Keying { draft: Draft? = none }

pub fn Keying.new() -> Keying { Keying {} }

pub spec fn Keying.has_draft(self) -> Bool { @draft is not none }

pub fn Keying.is_checking(self, label: Code) -> Bool {
  @draft is some(draft) and draft.is_check and draft.label == label
}

pub fn Keying.ensure_no_draft(self) {
  claim fails == @has_draft()

  if @draft is some(draft) {
    fail Refusal(:phase, "END or CANCEL batch {draft.label} first")
  }
}

// Returns what to tell the clerk.
pub fn Keying.run(edit self, state: State, clerk: Str, keystroke: Keystroke) -> Text {
  // The draft has what the clerk was told it has, and a refused line leaves it alone.
  claim if fails { self == old self }
  claim if succeeds {
    match keystroke {
      :begin(label, expected) => old @draft is none
        and @draft is some(draft)
        and (draft.label, draft.expected, draft.slate) == (label, expected, state.slate())
        and not draft.is_check
        and draft.papers.is_empty()
      :begin_check(label) => old @draft is none
        and state.may_check(label, clerk)
        and @draft is some(draft)
        and (draft.label, draft.slate) == (label, state.slate())
        and state.batches.row(label) is some(batch)
        and draft.expected == batch.papers.size
        and draft.is_check
        and draft.papers.is_empty()
      :paper(codes) => @draft is some(draft)
        and old @draft == some(draft.without_last())
        and draft.papers.last() is some(:ranked(ranking))
        and papers.reads_as(ranking, codes, draft.slate)
      :doubt(note) => @draft is some(draft)
        and old @draft == some(draft.without_last())
        and draft.papers.last() == some(:doubtful(note))
      :undo => old @draft is some(was) and @draft == some(was.without_last())
      :cancel => @draft is none
    }
  }

  match keystroke {
    :begin(label, expected) => {
      @ensure_no_draft()
      state.ensure_can_add_batch(label, expected)
      @begin(Draft { label, is_check: false, expected, slate: state.slate() })
    }
    :begin_check(label) => {
      @ensure_no_draft()
      expected = state.batch_to_check(label, clerk).papers.size
      @begin(Draft { label, is_check: true, expected, slate: state.slate() })
    }
    :paper(codes) => {
      edit draft = @draft else fail no_draft()
      draft.add(:ranked(papers.ranking_of(codes, draft.slate)))
    }
    :doubt(note) => {
      edit draft = @draft else fail no_draft()
      draft.add(:doubtful(note))
    }
    :undo => {
      edit draft = @draft else fail no_draft()
      paper = draft.papers.pop() else fail Refusal(:missing, "the batch has no papers yet")
      "took back paper {draft.papers.size + 1}: {paper.describe(draft.slate)}"
    }
    :cancel => {
      draft = @draft.take() else fail no_draft()
      "dropped the draft of batch {draft.label}"
    }
  }
}

fn Keying.begin(edit self, draft: Draft) -> Text {
  @draft = draft
  "key the {draft.expected.with_noun("paper", "papers")}, and then write END {draft.label}"
}

spec fn Draft.without_last(self) -> Draft {
  Draft { ..self, papers: @papers[..max(@papers.size - 1, 0)] }
}

// Returns the papers of a batch that's ready for the box. The draft stays, in case it can't be
// saved.
pub fn Keying.finished(self, label: Code) -> List<Paper> {
  claim if @draft is some(draft) and draft.label == label and draft.papers.size == draft.expected {
    succeeds and result == draft.papers
  } else {
    fails
  }

  draft = @draft else fail no_draft()
  if label != draft.label { fail Refusal(:mismatch, "you're keying batch {draft.label}") }
  if draft.papers.size != draft.expected {
    fail Refusal(:mismatch, "you counted {draft.expected} and keyed {draft.papers.size}")
  }

  draft.papers
}

// A paper beyond the hand count is kept, even in a batch of the largest size. If it were refused,
// END would find that the counts match, and save the batch without it.
fn Draft.add(edit self, take paper: Paper) -> Text {
  if @papers.size > max_batch_size {
    fail Refusal(:full, "a batch has at most {max_batch_size} papers")
  }

  description = paper.describe(@slate)
  @papers.push(paper)
  "paper {@papers.size} of {@expected}: {description}"
}

fn no_draft() -> Refusal { Refusal(:phase, "begin with BATCH") }
