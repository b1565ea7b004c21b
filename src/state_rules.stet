// The rules that every change to the saved election has to follow.
part of state

pub State is saved_state.Stored {
  // This runs after every change, and nothing is saved if a rule is broken. The rules that have a
  // `proved require` are also proved of every command.
  fn rules(before: State, after: State, edit tx: saved_state.Tx) {
    setup = tx.keeps_rule("the setup is fixed once the box is open", keeps_setup(before, after))
    proved require setup

    seal = tx.keeps_rule("the papers and rulings are fixed by the seal", keeps_seal(before, after))
    proved require seal

    history = tx.keeps_rule("sheets and the record only grow", keeps_history(before, after))
    proved require history

    batches = tx.keeps_rule("a batch stays as it was, or is voided", keeps_batches(before, after))
    proved require batches

    voided = tx.keeps_rule("a voided batch is kept as it left the box", keeps_voided(before, after))
    proved require voided

    checks = tx.keeps_rule("a check stays as it was, with its batch", keeps_checks(before, after))
    proved require checks

    total = tx.keeps_rule("the batches add up to the box", keeps_total(before, after))
    proved require total

    order = tx.keeps_rule("each sheet follows on from the last", keeps_order(before, after))
    proved require order

    recorded = tx.keeps_rule("a sheet has its line of the record", records_round(before, after))
    proved require recorded

    tx.guard_rule("the count is of the box, less what was rejected", counts_box(before, after))
    tx.guard_rule(
      "just doubts and differences are waiting or decided",
      keeps_tracking(before, after),
    )
    if not tx.skips_proof {
      proved require if before.tracks_papers() { after.tracks_papers() }
    }
  }
}

fn keeps_setup(before: State, after: State) -> Bool {
  if before.phase is :setup { return true }
  after.phase is not :setup
    and after.election == before.election
    and after.checking == before.checking
    and is_unchanged(before.candidates, after.candidates)
}

// The box can't be sealed while a paper awaits the officer or a batch its required check, and
// nothing in it changes afterward.
fn keeps_seal(before: State, after: State) -> Bool {
  if before.phase is not :sealed {
    return after.phase is not :sealed
      or (after.unruled.size() == 0 and after.unsettled.size() == 0 and not after.lacks_a_check())
  }

  after.phase is :sealed
    and is_unchanged(before.batches, after.batches)
    and is_unchanged(before.voided, after.voided)
    and is_unchanged(before.checks, after.checks)
    and is_unchanged(before.voided_checks, after.voided_checks)
    and is_unchanged(before.unsettled, after.unsettled)
    and is_unchanged(before.decisions, after.decisions)
    and is_unchanged(before.unruled, after.unruled)
    and is_unchanged(before.rulings, after.rulings)
}

fn keeps_history(before: State, after: State) -> Bool {
  after.rounds.all_old_rows(before.rounds, _ => false)
    and after.record.all_old_rows(before.record, _ => false)
}

// A batch goes only into an open box, under a label that has never been used.
fn keeps_batches(before: State, after: State) -> Bool {
  after.batches.all_changes(before.batches, (label, was, now) => match (was, now) {
    (none, _) => before.phase is :entry and not after.voided.has(label)
    (_, none) => after.voided.get(label) == was
    else => now == was
  })
}

fn keeps_voided(before: State, after: State) -> Bool {
  after.voided.all_changes(before.voided, (label, was, now) => {
    if was is none {
      now == before.batches.get(label) and not after.batches.has(label)
    } else {
      now == was
    }
  })
}

// A check is another clerk's keying of a whole batch in the box, and is voided along with it.
fn keeps_checks(before: State, after: State) -> Bool {
  after.checks.all_changes(before.checks, (label, was, now) => match (was, now) {
    (none, some(check)) => after.batches.get(label) is some(batch)
      and batch.clerk != check.clerk
      and batch.papers.size == check.papers.size
    (_, none) => after.voided_checks.get(label) == was
    else => now == was
  })
    and after.voided_checks.all_changes(before.voided_checks, (label, was, now) => {
      if was is none {
        now == before.checks.get(label) and after.voided.has(label)
      } else {
        now == was
      }
    })
    and after.batches.all_changes(before.batches, (label, _, now) => {
      now is not none or not after.checks.has(label)
    })
}

fn keeps_total(before: State, after: State) -> Bool {
  added = after.batches.total_change(before.batches, batch => batch.papers.size)
  after.paper_count == before.paper_count + added
}

// Sheets are added one at a time, and only to a box that was already sealed.
fn keeps_order(before: State, after: State) -> Bool {
  after.rounds.all_changes(before.rounds, (number, was, now) => {
    now == was
      or (now is some(round)
        and before.phase is :sealed
        and number == before.rounds.size() + 1
        and number == round.sheet.round
        and round.follows(before.rounds.get(number - 1)))
  })
}

// A round begins where the last one ended, and does what that one said was next. After a tie,
// that's a drawing of one of the tied, with the officer's account of it.
pub fn Round.follows(self, previous: Round?) -> Bool {
  last = previous?.sheet else return @sheet.round == 1 and @sheet.choice is none and @draw is none

  @sheet.round - 1 == last.round
    and @sheet.before == last.after
    and (@sheet.valid_papers, @sheet.seats, @sheet.quota)
      == (last.valid_papers, last.seats, last.quota)
    and @sheet.choice is some(chosen)
    and match last.next {
      :ready(due) => chosen == due and chosen.grounds is not :lot(_) and @draw is none
      :tied(task, tied) => chosen.task == task
        and chosen.grounds == :lot(tied)
        and tied.has(chosen.candidate)
        and @draw is not none
      :finished => false
    }
}

// Watchers are sent a sheet along with the line that names it.
fn records_round(before: State, after: State) -> Bool {
  added: Int? = if after.rounds.size() > before.rounds.size() { after.rounds.size() } else { none }
  after.record.get(before.record.size() + 1)?.round == added
}

// This goes by the box's own total, which the officer confirmed, and not by the gathered papers.
fn counts_box(before: State, after: State) -> Bool {
  after.rounds.all_new_values(
    before.rounds,
    round => round.sheet.valid_papers,
    valid => valid
      == after.paper_count
        - after.rulings.all().values().count(ruling => ruling is :rejected)
        - after.decisions.all().values().count(decision => decision is :ruled(:rejected)),
  )
}

spec fn State.tracks_papers(self) -> Bool {
  @tracks_doubts() and @tracks_differences() and every label: Code {
    @checks.row(label) is none or @batches.row(label) is not none
  }
}

// Each doubtful paper in the box is either waiting, with its note, or ruled on. Nothing else is.
spec fn State.tracks_doubts(self) -> Bool {
  every id: PaperId {
    if @doubt(id) is some(note) {
      @unruled.row(id) == if @rulings.row(id) is none { some(note) } else { none }
    } else {
      @unruled.row(id) is none and @rulings.row(id) is none
    }
  }
}

// Each difference in the box is either waiting or settled. Nothing else is.
spec fn State.tracks_differences(self) -> Bool {
  every id: PaperId {
    if @differs(id) {
      (@unsettled.row(id) is none) != (@decisions.row(id) is none)
    } else {
      @unsettled.row(id) is none and @decisions.row(id) is none
    }
  }
}

pub proof fn a_new_election_tracks_papers() { claim State().tracks_papers() }

// The seal only looks at the lists of those that are waiting. This is why that's enough.
pub proof fn a_sealed_box_has_every_ruling(before: State, after: State, id: PaperId) {
  require before.phase is not :sealed and after.phase is :sealed
  require keeps_seal(before, after) and after.tracks_papers()

  claim (after.doubt(id) is not none) == (after.rulings.row(id) is not none)
  claim after.differs(id) == (after.decisions.row(id) is not none)
  claim if after.checking is :required and after.paper(id) is not none {
    after.checks.row(id.0) is not none
  }
}

// Whether `tracks_papers` holds for the papers that a change touched.
fn keeps_tracking(before: State, after: State) -> Bool {
  after.unruled.all_changes(before.unruled, (id, _, _) => after.is_tracked(id))
    and after.rulings.all_changes(before.rulings, (id, _, _) => after.is_tracked(id))
    and after.unsettled.all_changes(before.unsettled, (id, _, _) => after.is_tracked(id))
    and after.decisions.all_changes(before.decisions, (id, _, _) => after.is_tracked(id))
    and after.batches.all_changes(before.batches, (label, was, now) => {
      after.tracks_doubts_in(label, was) and after.tracks_doubts_in(label, now)
    })
    and after.checks.all_changes(before.checks, (label, was, now) => {
      every number in 1..=((now else was)?.papers.size else 0) { after.is_tracked((label, number)) }
    })
}

fn State.tracks_doubts_in(self, label: Code, batch: Batch?) -> Bool {
  some(Batch { papers: keyed, .. }) = batch else return true
  every at, paper in keyed { paper is :ranked(_) or @is_tracked((label, at + 1)) }
}

fn State.is_tracked(self, id: PaperId) -> Bool {
  (first, second) = @keyings(id)
  if papers.is_difference(first, second) != @has_difference(id) { return false }
  if @unsettled.has(id) and @decisions.has(id) { return false }

  match (papers.note_on(first, second), @unruled.get(id), @rulings.has(id)) {
    (some(note), some(listed), false) => listed == note
    (some(_), none, is_ruled) => is_ruled
    (_, listed, is_ruled) => listed is none and not is_ruled
  }
}

fn is_unchanged<K: store.SavedKey, V: Copy + Owned + Equal, By: store.Indexes<K, V>>(
  before: store.Table<K, V, store.InMemory, By>,
  after: store.Table<K, V, store.InMemory, By>,
) -> Bool {
  after.all_changes(before, (_, was, now) => was == now)
}
