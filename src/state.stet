// The saved election, and the changes that commands make to it.
part state_checks, state_rules

import server/saved_state
import server/store
import ./names
import ./papers { Batch, Decision, Paper, PaperId, Ranking, Ruling }
import ./reply { Refusal }
import ./sheet { Sheet }
import ./terms { Candidate, Checking, Code, max_candidates, max_papers, Remark, Seats }

pub table Phase | description: Str {
  setup         | "the box hasn't been opened"
  entry         | "the box is open"
  sealed        | "the box is sealed"
}

pub data Election { title: Remark, seats: Seats }

// `draw` is the officer's account of the drawing of lots, if the round had one.
pub data Round { sheet: Sheet, draw: Remark? }

// A line of the record, which anyone may read. `round` is the round that it counted, if any.
pub data Event { at: Moment, by: Text, what: Text, round: Int? = none }

pub type State {
  pub readonly phase: Phase = :setup,
  pub readonly election: Election? = none,
  pub readonly checking: Checking = :optional,
  pub readonly candidates: store.Table<Code, Remark> = store.Table(),
  pub readonly batches: store.Table<Code, Batch> = store.Table(),
  pub readonly paper_count: Size = 0,
  pub readonly checks: store.Table<Code, Batch> = store.Table(),
  // `tracks_papers` says how these follow `batches` and `checks`.
  pub readonly unruled: store.Table<PaperId, Remark> = store.Table(),
  pub readonly rulings: store.Table<PaperId, Ruling> = store.Table(),
  pub readonly unsettled: store.Table<PaperId, ()> = store.Table(),
  pub readonly decisions: store.Table<PaperId, Decision> = store.Table(),
  // A voided batch is kept as evidence, and so that its label never means two things.
  pub readonly voided: store.Table<Code, Batch> = store.Table(),
  pub readonly voided_checks: store.Table<Code, Batch> = store.Table(),
  pub readonly rounds: store.Table<Int, Round> = store.Table(),  // numbered from 1
  pub readonly record: store.Table<Int, Event> = store.Table(),  // numbered from 1
}

pub State is store.Tables

pub const database = saved_state.Database<State>.new()

pub fn State.new() -> State { State {} }

// The paper that's in the box under this name, if any, as it was first keyed.
pub spec fn State.paper(self, id: PaperId) -> Paper? {
  (try @batches.row(id.0)).papers.get(id.1 - 1)
}

// The note on a doubtful paper. The checker's counts only if the first clerk had no doubt.
pub spec fn State.doubt(self, id: PaperId) -> Remark? {
  if (try @paper(id)) is :doubtful(note) { return note }
  if (try @second_keying(id)) is :doubtful(note) { note } else { none }
}

// The two elections differ at most in the rankings on their ordinary papers, in either keying,
// voided or not. So they list the same differences.
pub spec fn State.looks_like(self, other: State) -> Bool {
  identical(self, State {
    ..other,
    batches: @batches,
    voided: @voided,
    checks: @checks,
    voided_checks: @voided_checks,
  })
    and every label: Code {
      look_alike(@batches.row(label), other.batches.row(label))
        and look_alike(@voided.row(label), other.voided.row(label))
        and look_alike(@checks.row(label), other.checks.row(label))
        and look_alike(@voided_checks.row(label), other.voided_checks.row(label))
    }
}

spec fn look_alike(one: Batch?, other: Batch?) -> Bool {
  if one is some(ours) { other is some(theirs) and ours.looks_like(theirs) } else { other is none }
}

pub fn State.ensure_phase(self, needed: Phase) {
  if @phase != needed { fail Refusal(:phase, @phase.description) }
}

pub fn State.add_to_record(edit self, take event: Event) {
  @record.insert(@record.size() + 1, event)
}

// ## Setting up

pub fn State.describe(edit self, take election: Election) {
  @ensure_phase(:setup)
  @election = election
}

pub fn State.set_checking(edit self, checking: Checking) {
  @ensure_phase(:setup)
  @checking = checking
}

pub fn State.add_candidate(edit self, code: Code, name: Remark) {
  @ensure_phase(:setup)
  if @candidates.has(code) { fail Refusal(:exists, "there's already a candidate {code}") }

  // The sheets show names, so two that read alike would make the result unclear.
  if @slate().any(other => names.are_same(other.name, name)) {
    fail Refusal(:exists, "another candidate has that name, so add a branch or an initial")
  }

  if @candidates.size() >= max_candidates {
    fail Refusal(:full, "there can be at most {max_candidates} candidates")
  }

  @candidates.insert(code, name)
}

pub fn State.strike(edit self, code: Code) {
  @ensure_phase(:setup)
  if not @candidates.has(code) { fail Refusal(:missing, "there's no candidate {code}") }
  @candidates.remove(code)
}

pub fn State.open(edit self) {
  @ensure_phase(:setup)
  election = @election else fail Refusal(:missing, "give the seats and the title with ELECTION")
  if @candidates.size() < election.seats {
    fail Refusal(:missing, "there are fewer candidates than seats")
  }

  @phase = :entry
}

// Returns the candidates in the order of their codes.
pub fn State.slate(self) -> List<Candidate> {
  @candidates.all().to_list().map(((code, name)) => Candidate { code, name })
}

// ## Filling the box

pub fn State.ensure_can_add_batch(self, label: Code, size: Size) {
  @ensure_phase(:entry)
  if @batches.has(label) {
    fail Refusal(:exists, "batch {label} has been entered already")
  }

  if @voided.has(label) {
    fail Refusal(:exists, "batch {label} was voided, so use a new label")
  }

  if @paper_count + size > max_papers {
    fail Refusal(:full, "the box holds at most {max_papers} papers")
  }
}

// Returns what was done.
pub fn State.add_batch(edit self, label: Code, batch: Batch) -> Text {
  claim succeeds
    == (old @phase is :entry
      and old @batches.row(label) is none
      and old @voided.row(label) is none
      and old @paper_count + batch.papers.size <= max_papers)
  claim if succeeds { @batches.row(label) == some(batch) }
  claim @batches.differs_only_at(old @batches, label) and identical(@rulings, old @rulings)
  claim identical(@decisions, old @decisions)
  claim if succeeds and (old self).tracks_papers() { @tracks_papers() }

  @ensure_can_add_batch(label, batch.papers.size)
  @batches.insert(label, batch)
  @paper_count += batch.papers.size
  list_doubts(edit @unruled, label, batch.notes())

  doubtful = @unruled.count_under(label)
  "entered batch {label}: {batch.papers.size.with_noun("paper", "papers")}, {doubtful} doubtful"
}

// This isn't given the rankings, so what observers see in DOUBTS can't depend on them.
fn list_doubts(edit unruled: store.Table<PaperId, Remark>, label: Code, notes: [Remark?]) {
  claim every id: PaperId {
    if id.0 == label and notes.get(id.1 - 1) is some(some(note)) {
      unruled.row(id) == some(note)
    } else {
      unruled.row(id) == (old unruled).row(id)
    }
  }

  for at, listed in notes {
    if listed is some(note) { unruled.insert((label, at + 1), note) }
  }
}

pub fn State.batch(self, label: Code) -> Batch { @batches.get(label) else fail no_batch(label) }

fn no_batch(label: Code) -> Refusal { Refusal(:missing, "there's no batch {label} in the box") }

// Takes a batch out of the box, with its check and all that was raised or decided about its
// papers. Returns how many papers it had.
pub fn State.void(edit self, label: Code) -> Size {
  claim if old @phase is :entry and (old @batches).row(label) is some(batch) {
    succeeds and result == batch.papers.size
  } else {
    fails
  }

  claim if succeeds {
    @batches.row(label) is none and @batches.differs_only_at(old @batches, label)
  }

  claim if succeeds {
    every id: PaperId {
      @rulings.row(id) == (if id.0 == label { none } else { (old @rulings).row(id) })
        and @decisions.row(id) == (if id.0 == label { none } else { (old @decisions).row(id) })
    }
  }

  claim if succeeds and (old self).tracks_papers() { @tracks_papers() }

  @ensure_phase(:entry)
  batch = @batch(label)
  _ = @unruled.remove_range(:under(label))
  _ = @rulings.remove_range(:under(label))
  _ = @unsettled.remove_range(:under(label))
  _ = @decisions.remove_range(:under(label))
  @batches.remove(label)
  @voided.insert(label, batch)
  if @checks.get(label) is some(check) {
    @checks.remove(label)
    @voided_checks.insert(label, check)
  }

  @paper_count -= batch.papers.size
  batch.papers.size
}

// A ruling replaces any earlier one on the same paper. Returns the clerk's note on the paper.
pub fn State.rule(edit self, id: PaperId, take ruling: Ruling) -> Remark {
  claim succeeds == (old @phase is :entry and (old self).doubt(id) is not none)
  claim if succeeds {
    @rulings.row(id) == some(old ruling) and @rulings.differs_only_at(old @rulings, id)
  }

  claim if succeeds and (old self).tracks_papers() { @tracks_papers() }

  @ensure_phase(:entry)
  if not @batches.has(id.0) { fail no_batch(id.0) }
  (first, second) = @keyings(id)
  note = papers.note_on(first, second)
    else fail Refusal(:missing, "{papers.describe_id(id)} isn't a doubtful paper")
  @unruled.remove(id)
  @rulings.put(id, ruling)
  note
}

// ## Sealing

// `expected` is the officer's own total, so a batch that's missing, or that came in at the last
// moment, stops the sealing.
pub fn State.seal(edit self, expected: Int) {
  @ensure_phase(:entry)
  if @unruled.size() > 0 { fail Refusal(:phase, "rule on every paper in DOUBTS first") }
  if @unsettled.size() > 0 {
    fail Refusal(:phase, "settle every paper in DIFFERENCES first")
  }

  if @lacks_a_check() {
    fail Refusal(:phase, "have every batch in BATCHES checked first")
  }

  if expected != @paper_count {
    fail Refusal(:mismatch, "you expected {expected} and the box holds {@paper_count}")
  }

  if @rejected_count() == @paper_count { fail Refusal(:missing, "there's no valid paper to count") }
  @phase = :sealed
}

pub fn State.rejected_count(self) -> Size {
  @rulings.all().values().count(ruling => ruling is :rejected)
    + @decisions.all().values().count(decision => decision is :ruled(:rejected))
}

// What there is to count: the box's papers in order, each once, less those that were rejected.
pub spec fn State.valid_papers(self) -> [Ranking] {
  @batches.entries().flat_map(((label, batch)) => @valid_papers_in(label, batch.papers))
}

spec fn State.valid_papers_in(self, label: Code, keyed: [Paper]) -> [Ranking] {
  last = keyed.last() else return []
  earlier = @valid_papers_in(label, keyed[..keyed.size - 1])
  if @counts_as(label, keyed.size, last) is some(ranking) { earlier + [ranking] } else { earlier }
}

// The ranking that's counted for a paper that was first keyed like this, or none if it's dropped.
spec fn State.counts_as(self, label: Code, number: Int, first: Paper) -> Ranking? {
  if not (1 <= number <= Int.max_value()) { return none }
  id: PaperId = (label, number)
  match (first, @second_keying(id)) {
    (:doubtful(_), _) | (_, some(:doubtful(_))) => match @rulings.row(id) {
      some(:accepted(as_ruled)) => as_ruled
      some(:rejected) | none => none
    }
    (:ranked(as_keyed), some(:ranked(as_checked))) if as_keyed != as_checked => {
      match @decisions.row(id) {
        some(:stands(:first)) => as_keyed
        some(:stands(:second)) => as_checked
        some(:ruled(:accepted(as_ruled))) => as_ruled
        some(:ruled(:rejected)) | none => none
      }
    }
    (:ranked(as_keyed), _) => as_keyed
  }
}

// Returns the ranking on each valid paper in a sealed box.
pub fn State.valid_rankings(self) -> List<Ranking> {
  require @phase is :sealed

  claim result == @valid_papers()

  var rankings = List<Ranking>()
  labels = @batches.all().keys()
  for label in labels {
    batch = @batches.get(label) else panic("its label was just listed")
    rankings.append(@valid_rankings_in(label, batch))
  }

  rankings
}

fn State.valid_rankings_in(self, label: Code, batch: Batch) -> List<Ranking> {
  claim result == @valid_papers_in(label, batch.papers)

  check = @checks.get(label)
  var rankings = List<Ranking>()
  for at, paper in batch.papers {
    invariant rankings == @valid_papers_in(label, batch.papers[..at])

    match (paper, check?.papers.get(at)) {
      (:doubtful(_), _) | (_, some(:doubtful(_))) => {
        ruling = @rulings.get((label, at + 1)) else panic("the box was sealed with a doubt")
        if ruling is :accepted(ranking) { rankings.push(ranking) }
      }
      (:ranked(first), some(:ranked(second))) if first != second => {
        decision =
          @decisions.get((label, at + 1)) else panic("the box was sealed with a difference")
        match decision {
          :stands(:first) => rankings.push(first)
          :stands(:second) => rankings.push(second)
          :ruled(:accepted(ranking)) => rankings.push(ranking)
          :ruled(:rejected) => {}
        }
      }
      (:ranked(ranking), _) => rankings.push(ranking)
    }
  }

  rankings
}

// ## Counting

pub fn State.saved_rounds(self) -> List<Round> {
  claim result.size == @rounds.size()
  claim every at, round in result { @rounds.row(at + 1) == some(round) }

  List.filled_by(@rounds.size(), at => @rounds.get(at + 1) else panic("rounds are numbered from 1"))
}

pub fn State.latest_round(self) -> Round? { @rounds.get(@rounds.size()) }

// `previous` is the round that was the latest when this one was worked out.
pub fn State.add_round(edit self, previous: Round?, take round: Round) {
  @ensure_phase(:sealed)
  number = round.sheet.round
  if number != @rounds.size() + 1 or previous != @latest_round() {
    fail Refusal(:busy, "round {number} has just been counted")
  }

  @rounds.insert(number, round)
}
