// What a session needs from the server. console.tests has a host with no disk and no tokens.
import error
import net
import server/rules
import ./orders
import ./papers { Batch }
import ./protocol { Order }
import ./reply { Refusal }
import ./rounds { Counted }
import ./staff { Role, Staff, User }
import ./state { database, Event, State }
import ./terms { Code }

// Everything that a session can ask to have saved.
pub type Change = order(Order) | batch(Code, Batch) | check(Code, Batch) | round(Counted)

// Returns the words for the record.
pub fn Change.apply(self, edit state: State) -> Text {
  match self {
    :order(order) => orders.run(edit state, order)
    :batch(label, batch) => state.add_batch(label, batch)
    :check(label, check) => state.add_check(label, check)
    :round(counted) => rounds.save(edit state, counted)
  }
}

pub trait Host {
  // Returns the election as it was last saved.
  state(self) -> Frozen<State>

  // Returns the change's words. If the change fails, nothing is saved.
  save(edit self, by: Text, change: Change) -> Text fails Refusal

  sign_in(self, role: Role, token: Str) -> User fails Refusal
}

// The server, as one connection sees it.
pub data Server { staff: read Staff, socket: net.ConnId }

pub Server is Host {
  fn state(self) -> Frozen<State> { database.state() }

  // Each change goes to disk along with its line of the record.
  fn save(edit self, by: Text, change: Change) -> Text {
    database.change(rules.no_caller(), (state, tx) => {
      rounds_before = state.rounds.size()
      what = change.apply(edit state)
      round: Int? = if state.rounds.size() > rounds_before { state.rounds.size() } else { none }
      state.add_to_record(Event { at: tx.now, by, what, round })
      what
    }) catch error.Error(failure) {
      Log.line("can't save a change: {failure}")
      outcome = if failure.had_no_effect() { "wasn't" } else { "may not have been" }
      fail Refusal(:down, "that {outcome} saved")
    }
  }

  fn sign_in(self, role: Role, token: Str) -> User { @staff.sign_in(@socket, role, token) }
}
