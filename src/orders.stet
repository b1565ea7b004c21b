// Carries out the officer's orders.
import ./protocol { Order }
import ./state { State }

// Returns what was done, in words that go both to the officer and into the record.
pub fn run(edit state: State, order: Order) -> Text {
  match order {
    :add_candidate(code, name) => {
      state.add_candidate(code, name)
      "added candidate {code}: {name}"
    }
  }
}
