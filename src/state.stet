// The saved election, and the rules that every change to it has to follow.
import server/saved_state
import server/store
import ./reply { Refusal }
import ./terms { Code, max_candidates, Remark }

pub type State { pub readonly candidates: store.Table<Code, Remark> = store.Table() }

pub State is store.Tables

pub const database = saved_state.Database<State>.new()

pub State is saved_state.Stored {
  fn rules(_before: State, _after: State, edit _tx: saved_state.Tx) {}
}

pub fn State.add_candidate(edit self, code: Code, name: Remark) {
  if @candidates.has(code) { fail Refusal(:exists, "there's already a candidate {code}") }
  if @candidates.size() >= max_candidates {
    fail Refusal(:full, "there can be at most {max_candidates} candidates")
  }

  @candidates.insert(code, name)
}
