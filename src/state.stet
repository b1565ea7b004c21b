// The saved election, and the rules that every change to it has to follow.
import server/saved_state
import server/store
import ./reply { Refusal }
import ./terms { Code, max_candidates, Remark }

// A line of the record, which anyone may read.
pub data Event { at: Moment, by: Text, what: Text }

pub type State {
  pub readonly candidates: store.Table<Code, Remark> = store.Table(),
  pub readonly record: store.Table<Int, Event> = store.Table(),  // numbered from 1
}

pub State is store.Tables

pub const database = saved_state.Database<State>.new()

pub State is saved_state.Stored {
  // This runs after every change, and nothing is saved if a rule is broken.
  fn rules(before: State, after: State, edit tx: saved_state.Tx) {
    record_is_kept = after.record.all_old_rows(before.record, _ => false)
    tx.guard_rule("a line of the record is never changed or removed", record_is_kept)
  }
}

pub fn State.add_to_record(edit self, take event: Event) {
  @record.insert(@record.size() + 1, event)
}

pub fn State.add_candidate(edit self, code: Code, name: Remark) {
  if @candidates.has(code) { fail Refusal(:exists, "there's already a candidate {code}") }
  if @candidates.size() >= max_candidates {
    fail Refusal(:full, "there can be at most {max_candidates} candidates")
  }

  @candidates.insert(code, name)
}
