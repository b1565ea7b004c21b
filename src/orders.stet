// Carries out the officer's orders.
import ./papers { PaperId, Ruling }
import ./protocol { Order }
import ./state { Election, State }
import ./terms { Code, Remark }

// Returns what was done, in words that go both to the officer and into the record.
pub fn run(edit state: State, order: Order) -> Text {
  // A paper leaves the box only if the officer voids its batch.
  claim every label: Code {
    state.batches.row(label) == (old state).batches.row(label)
      or (order is :void(voided, _) and voided == label)
  }

  // Checks are required just when the officer last said so.
  claim if succeeds {
    state.checking == if order is :set_checking(chosen) { chosen } else { (old state).checking }
  }

  // A ruling is what the officer last said about that paper, unless it's a difference.
  claim if succeeds {
    every id: PaperId {
      is_ruled_on = not (old state).has_difference(id)
      match order {
        :accept(ruled, codes, _) if ruled == id and is_ruled_on => state.rulings.row(id)
            is some(:accepted(ranking))
          and papers.reads_as(ranking, codes, (old state).slate())
        :reject(ruled, _) if ruled == id and is_ruled_on => state.rulings.row(id) is some(:rejected)
        :void(label, _) if label == id.0 => state.rulings.row(id) is none
        else => state.rulings.row(id) == (old state).rulings.row(id)
      }
    }
  }

  // For a difference, what they last said is its decision.
  claim if succeeds {
    every id: PaperId {
      differs = (old state).has_difference(id)
      match order {
        :settle(settled, side, _) if settled == id => state.decisions.row(id) == some(:stands(side))
        :accept(ruled, codes, _) if ruled == id and differs => state.decisions.row(id)
            is some(:ruled(:accepted(ranking)))
          and papers.reads_as(ranking, codes, (old state).slate())
        :reject(ruled, _) if ruled == id and differs =>
          state.decisions.row(id) is some(:ruled(:rejected))
        :void(label, _) if label == id.0 => state.decisions.row(id) is none
        else => state.decisions.row(id) == (old state).decisions.row(id)
      }
    }
  }

  match order {
    :describe(seats, title) => {
      state.describe(Election { title, seats })
      "called the election for {seats.with_noun("seat", "seats")}: {title}"
    }
    :add_candidate(code, name) => {
      state.add_candidate(code, name)
      "added candidate {code}: {name}"
    }
    :strike(code) => {
      state.strike(code)
      "struck off candidate {code}"
    }
    :set_checking(checking) => {
      state.set_checking(checking)
      "made checks {checking.name}"
    }
    :open => {
      state.open()
      "opened the box"
    }
    :void(label, reason) => {
      size = state.void(label)
      "voided batch {label} of {size.with_noun("paper", "papers")}: {reason}"
    }
    :accept(id, codes, reason) => {
      ranking = papers.ranking_of(codes, state.slate())
      note = apply_ruling(edit state, id, :accepted(ranking))
      with_note("accepted {papers.describe_id(id)} as {codes.join(" ")}: {reason}", note)
    }
    :reject(id, reason) => {
      note = apply_ruling(edit state, id, :rejected)
      with_note("rejected {papers.describe_id(id)}: {reason}", note)
    }
    :settle(id, side, reason) => {
      state.settle(id, :stands(side))
      "settled {papers.describe_id(id)} for the {side.name} keying: {reason}"
    }
    :seal(expected) => {
      state.seal(expected)
      rejected = state.rejected_count()
      valid = state.paper_count - rejected
      "sealed the box: {state.paper_count.with_noun("paper", "papers")}, {valid} valid, {rejected} rejected"
    }
  }
}

// Returns the clerk's note on the paper. A difference has none.
fn apply_ruling(edit state: State, id: PaperId, ruling: Ruling) -> Remark? {
  if not state.has_difference(id) { return state.rule(id, ruling) }
  state.settle(id, :ruled(ruling))
  none
}

// A clerk's note can say anything, so it has to come last.
fn with_note(ruling: Str, note: Remark?) -> Text {
  if note is some(words) { "{ruling}; clerk's note: {words}" } else { ruling }
}
