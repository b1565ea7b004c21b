// The rules that every change to the saved election has to follow.
part of state

pub State is saved_state.Stored {
  // This runs after every change, and nothing is saved if a rule is broken. The rules that have a
  // `proved require` are also proved of every command.
  fn rules(before: State, after: State, edit tx: saved_state.Tx) {
    setup = tx.keeps_rule("the setup is fixed once the box is open", keeps_setup(before, after))
    proved require setup

    seal = tx.keeps_rule("the papers and rulings are fixed by the seal", keeps_seal(before, after))
    proved require seal

    history = tx.keeps_rule("sheets and the record only grow", keeps_history(before, after))
    proved require history

    tx.guard_rule("a batch stays as it was entered, or is voided", keeps_batches(before, after))

    added = after.batches.total_change(before.batches, batch => batch.papers.size)
    tx.guard_rule("the batches add up to the box", after.paper_count == before.paper_count + added)
  }
}

fn keeps_setup(before: State, after: State) -> Bool {
  if before.phase is :setup { return true }
  after.phase is not :setup
    and after.election == before.election
    and is_unchanged(before.candidates, after.candidates)
}

// The box can't be sealed while a paper awaits a ruling, and nothing in it changes afterward.
fn keeps_seal(before: State, after: State) -> Bool {
  if before.phase is not :sealed {
    return after.phase is not :sealed or after.unruled.size() == 0
  }

  after.phase is :sealed
    and is_unchanged(before.batches, after.batches)
    and is_unchanged(before.unruled, after.unruled)
    and is_unchanged(before.rulings, after.rulings)
}

fn keeps_history(before: State, after: State) -> Bool {
  after.rounds.all_old_rows(before.rounds, _ => false)
    and after.record.all_old_rows(before.record, _ => false)
}

fn keeps_batches(before: State, after: State) -> Bool {
  after.batches.all_changes(before.batches, (label, was, now) => {
    was is none or now == was or (now is none and after.voided.get(label) == was)
  })
}

fn is_unchanged<K: store.SavedKey, V: Copy + Owned + Equal, By: store.Indexes<K, V>>(
  before: store.Table<K, V, store.InMemory, By>,
  after: store.Table<K, V, store.InMemory, By>,
) -> Bool {
  after.all_changes(before, (_, was, now) => was == now)
}
