// A second clerk's keying of a batch, and the differences that it turns up.
part of state

// What the checker keyed for the paper that's in the box under this name, if anything.
pub spec fn State.second_keying(self, id: PaperId) -> Paper? {
  (try @checks.row(id.0)).papers.get(id.1 - 1)
}

// Whether the paper was keyed with two rankings that aren't identical.
pub spec fn State.differs(self, id: PaperId) -> Bool {
  @paper(id) is some(:ranked(first))
    and @second_keying(id) is some(:ranked(second))
    and first != second
}

pub spec fn State.may_check(self, label: Code, clerk: Str) -> Bool {
  @phase is :entry
    and @batches.row(label) is some(batch)
    and batch.clerk != clerk
    and @checks.row(label) is none
}

// Returns the batch, if this clerk may check it.
pub fn State.batch_to_check(self, label: Code, clerk: Str) -> Batch {
  claim succeeds == @may_check(label, clerk)
  claim if succeeds { @batches.row(label) == some(result) }

  @ensure_phase(:entry)
  batch = @batch(label)
  if batch.clerk == clerk {
    fail Refusal(:denied, "another clerk has to check batch {label}")
  }

  if @checks.has(label) {
    fail Refusal(:exists, "batch {label} has been checked already")
  }

  batch
}

// Returns what was done.
pub fn State.add_check(edit self, label: Code, check: Batch) -> Text {
  claim succeeds == (old self).may_check(label, check.clerk)
  claim if succeeds { @checks.row(label) == some(check) }
  claim @checks.differs_only_at(old @checks, label)
  claim identical(@batches, old @batches) and identical(@rulings, old @rulings)
  claim identical(@decisions, old @decisions)
  claim if succeeds and (old self).tracks_papers() { @tracks_papers() }

  batch = @batch_to_check(label, check.clerk)
  (differences, notes) = (batch.differences(check), batch.new_notes(check))
  @checks.insert(label, check)
  list_differences(edit @unsettled, label, differences)
  list_doubts(edit @unruled, label, notes)

  differing = differences.count(differs => differs)
  doubtful = notes.count(note => note is not none)
  "checked batch {label}: {batch.papers.size.with_noun("paper", "papers")}, {differing} differing, {doubtful} newly doubtful"
}

// Like `list_doubts`, this isn't given the rankings.
fn list_differences(edit unsettled: store.Table<PaperId, ()>, label: Code, differences: [Bool]) {
  claim every id: PaperId {
    if id.0 == label and differences.get(id.1 - 1) == some(true) {
      unsettled.row(id) is not none
    } else {
      unsettled.row(id) == (old unsettled).row(id)
    }
  }

  for at, differs in differences {
    if differs { unsettled.insert((label, at + 1), ()) }
  }
}

// Whether a batch in the box still has to be checked.
fn State.lacks_a_check(self) -> Bool {
  claim result
    == (@checking is :required and any label: Code {
      @batches.row(label) is not none and @checks.row(label) is none
    })

  @checking is :required and @batches.all().keys().any(label => not @checks.has(label))
}

// This goes by the lists and not by the rankings, so what the officer says can't depend on those.
pub fn State.has_difference(self, id: PaperId) -> Bool {
  claim if @tracks_papers() { result == @differs(id) }

  @unsettled.has(id) or @decisions.has(id)
}

// A decision replaces any earlier one on the same paper.
pub fn State.settle(edit self, id: PaperId, take decision: Decision) {
  claim if (old self).tracks_papers() {
    succeeds == (old @phase is :entry and (old self).differs(id))
  }

  claim if succeeds {
    @decisions.row(id) == some(old decision) and @decisions.differs_only_at(old @decisions, id)
  }

  claim if succeeds and (old self).tracks_papers() { @tracks_papers() }

  @ensure_phase(:entry)
  if not @has_difference(id) {
    fail Refusal(:missing, "{papers.describe_id(id)} isn't a difference")
  }

  @unsettled.remove(id)
  @decisions.put(id, decision)
}

// Returns the paper as it was first keyed and as it was checked, without copying its batch.
pub fn State.keyings(self, id: PaperId) -> (Paper?, Paper?) {
  claim result == (@paper(id), @second_keying(id))

  (paper_in(@batches, id), paper_in(@checks, id))
}

fn paper_in(batches: store.Table<Code, Batch>, id: PaperId) -> Paper? {
  batches.read(id.0, batch => batch.papers.get(id.1 - 1)) else none
}
