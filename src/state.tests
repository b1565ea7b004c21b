// These tests break each rule in `State.rules` on purpose, which the commands never do.
import ./choice { Choice }
import ./console
import ./protocol { Draw }
import ./rounds

fn filled_box(is_sealed: Bool) -> State {
  var desk = console.opened(1)
  desk.accept(["BATCH b1 2", "PAPER ann", "DOUBT: blank", "END b1", "REJECT b1/2: blank"])
  desk.accept(["BATCH v1 1", "PAPER bob", "END v1", "VOID v1: a copy"])
  if is_sealed { desk.accept(["SEAL 2"]) }
  desk.state.add_to_record(Event { at: Moment.epoch(), by: "olga", what: "rejected b1/2" })
  desk.state
}

fn is_allowed(before: State, make_edit: fn(edit State)) -> Bool {
  var after = copy before, tx = saved_state.fake_tx("", Moment.epoch())
  make_edit(edit after)
  saved_state.run_rules(before, after, edit tx)
  tx.broken_rule is none
}

fn stuff(edit state: State) {
  state.batches.insert("b2", Batch { clerk: "carl", papers: [:ranked([1])] })
  state.paper_count += 1
}

fn lift(edit state: State) {
  state.voided.insert("b1", state.batches.get("b1") else panic("it was entered"))
  state.batches.remove("b1")
  state.rulings.remove(("b1", 2))
  state.paper_count -= 2
}

fn reopen_doubt(edit state: State) {
  state.rulings.remove(("b1", 2))
  state.unruled.put(("b1", 2), "blank")
}

// Saves a round with its line of the record, and with none of the guards that commands have.
fn file(edit state: State, round: Round) {
  number = round.sheet.round
  state.rounds.insert(number, round)
  state.add_to_record(Event { at: Moment.epoch(), by: "olga", what: "counted", round: number })
}

test "what may change in an open box may not in a sealed one" {
  is_sealed = each(false, true)
  box = filled_box(is_sealed)
  expect is_allowed(box, state => stuff(edit state)) == not is_sealed
  expect is_allowed(box, state => lift(edit state)) == not is_sealed
  expect is_allowed(box, state => state.rulings.put(("b1", 2), :accepted([0]))) == not is_sealed
  expect is_allowed(box, state => reopen_doubt(edit state)) == not is_sealed
  expect is_allowed(box, state => { state.phase = :entry }) == not is_sealed
}

test "some things never change once the box is open" {
  box = filled_box(each(false, true))
  forged = Batch { clerk: "carl", papers: [:ranked([1]), :doubtful("blank")] }
  expect not is_allowed(box, state => state.batches.put("b1", forged))
  expect not is_allowed(box, state => { state.paper_count += 1 })
  expect not is_allowed(box, state => state.candidates.remove("ann"))
  expect not is_allowed(box, state => {
    state.election = Election { title: "Executive", seats: 2 }
  })

  expect not is_allowed(box, state => { state.checking = :required })
  expect not is_allowed(box, state => { state.phase = :setup })
  expect not is_allowed(box, state => state.record.remove(1))
}

test "a voided batch stays as it was, and out of the box, before and after the seal" {
  box = filled_box(each(false, true))
  kept = box.voided.get("v1") else panic("it was voided")
  expect not is_allowed(box, state => state.voided.remove("v1"))
  expect not is_allowed(box, state => state.voided.put("v1", Batch { ..kept, clerk: "cora" }))
  expect not is_allowed(box, state => {
    state.voided.put("v1", Batch { ..kept, papers: [:ranked([0])] })
  })

  expect not is_allowed(box, state => {
    state.batches.insert("v1", kept)
    state.paper_count += 1
  })
}

test "a batch is voided only by moving it, whole, from the box" {
  box = filled_box(each(false, true))
  entered = box.batch("b1")
  expect not is_allowed(box, state => state.voided.insert("b9", entered))
  expect not is_allowed(box, state => state.voided.insert("b1", entered))
  expect not is_allowed(box, state => {
    lift(edit state)
    state.voided.remove("b1")
  })

  expect not is_allowed(box, state => {
    lift(edit state)
    state.voided.put("b1", Batch { ..entered, papers: [] })
  })
}

test "no batch goes in before the box is open" {
  expect not is_allowed(State(), state => stuff(edit state))
}

test "a sheet can't be changed or removed" {
  var desk = console.sealed(1, ["ann"])
  desk.accept(["COUNT"])
  expect not is_allowed(desk.state, state => state.rounds.remove(1))
  expect not is_allowed(desk.state, state => {
    _ = state.rounds.update(1, round => { round.draw = "a coin" })
  })
}

test "the box can't be sealed around a paper that awaits a ruling" {
  var box = filled_box(false)
  expect is_allowed(box, state => { state.phase = :sealed })
  reopen_doubt(edit box)
  expect not is_allowed(box, state => { state.phase = :sealed })
}

test "a doubtful paper is always either waiting or ruled on" {
  box = filled_box(false)
  expect not is_allowed(box, state => state.rulings.remove(("b1", 2)))
  expect not is_allowed(box, state => state.unruled.put(("b1", 2), "blank"))
  expect not is_allowed(box, state => {
    reopen_doubt(edit state)
    state.unruled.put(("b1", 2), "not what the clerk wrote")
  })

  is_listed = each(false, true)
  expect is_listed == is_allowed(box, state => {
    state.batches.insert("b2", Batch { clerk: "carl", papers: [:doubtful("torn")] })
    state.paper_count += 1
    if is_listed { state.unruled.insert(("b2", 1), "torn") }
  })
}

test "nothing but a doubtful paper in the box is waiting or ruled on" {
  box = filled_box(false)
  id: PaperId = each(("b1", 0), ("b1", 1), ("b1", 3), ("v1", 1), ("b9", 1))
  expect not is_allowed(box, state => state.unruled.put(id, "blank"))
  expect not is_allowed(box, state => state.rulings.put(id, :rejected))
  expect not is_allowed(box, state => {
    lift(edit state)
    state.rulings.put(("b1", 2), :rejected)
  })
}

test "a sheet is refused if it counts more or fewer papers than the box has valid" {
  box = filled_box(true)
  var longer = copy box, shorter = copy box
  longer.rulings.put(("b1", 2), :accepted([1]))
  shorter.batches.remove("b1")
  for (gathered, is_right) in [(copy box, true), (longer, false), (shorter, false)] {
    round = rounds.next_round(gathered, none).round
    expect is_allowed(box, state => file(edit state, round)) == is_right
  }
}

test "the first sheet is saved only after the seal, and with its line of the record" {
  box = filled_box(true)
  first = rounds.next_round(box, none).round
  expect is_allowed(box, state => file(edit state, first))
  expect not is_allowed(box, state => file(edit state, Round { ..first, draw: "a coin" }))
  expect not is_allowed(box, state => state.rounds.insert(1, first))
  expect not is_allowed(box, state => {
    file(edit state, first)
    state.rounds.remove(1)
  })

  seals_too = each(false, true)
  expect not is_allowed(filled_box(false), state => {
    if seals_too { state.phase = :sealed }
    file(edit state, first)
  })
}

// Cy and Di tie in round 1. If Di is drawn, Cy goes in round 3, and Ann wins in round 4.
fn counted(lines: [Text]) -> State {
  var desk = console.sealed(1, ["ann", "ann", "ann", "bob", "bob", "cy bob", "di cy"])
  desk.accept(lines)
  desk.state
}

fn may_save(before: State, honest: Round, forge: fn(edit Round)) -> Bool {
  var round = copy honest
  forge(edit round)
  is_allowed(before, state => file(edit state, round))
}

test "a sheet follows a tie only with a recorded drawing of one of the tied" {
  tied = counted(["COUNT"])
  drawn = rounds.next_round(tied, Draw { candidate: each("cy", "di"), how: "a hat" }).round
  expect may_save(tied, drawn, _ => {})
  expect not may_save(tied, drawn, round => { round.draw = none })

  choices: List<Choice?> = [
    none,
    Choice { task: :exclusion, candidate: 3, grounds: :outright },
    Choice { task: :exclusion, candidate: 1, grounds: :lot([2, 3]) },
    Choice { task: :exclusion, candidate: 1, grounds: :lot([1, 3]) },
    Choice { task: :surplus, candidate: 3, grounds: :lot([2, 3]) },
  ]
  for forged in choices {
    expect not may_save(tied, drawn, round => { round.sheet.choice = forged })
  }
}

test "a sheet begins where the last one ended, and does what that said was next" {
  second = counted(["COUNT", "LOT di: a hat"])
  third = rounds.next_round(second, none).round
  expect may_save(second, third, _ => {})
  expect not may_save(second, third, round => { round.draw = "a coin" })
  expect not may_save(second, third, round => { round.sheet.round = 4 })
  expect not may_save(second, third, round => { round.sheet.quota += 1 })
  expect not may_save(second, third, round => { round.sheet.seats = 2 })
  expect not may_save(second, third, round => { round.sheet.before.rows[0].votes += 1 })
  expect not may_save(second, third, round => {
    round.sheet.choice = Choice { task: :exclusion, candidate: 1, grounds: :outright }
  })
}

test "no sheet follows the declaration" {
  complete = counted(["COUNT", "LOT di: a hat", "COUNT", "COUNT"])
  last = complete.latest_round() else panic("it was counted")
  expect not may_save(complete, last, round => {
    round.sheet.round = 5
    round.sheet.before = last.sheet.after
  })
}

// Carl's b1 has been checked and his b2 hasn't. His v1 was checked, and then voided.
fn checked_box(is_sealed: Bool) -> State {
  var desk = console.opened(1)
  desk.key_twice("b1", [("PAPER ann", "PAPER ann")])
  desk.key_twice("v1", [("PAPER ann", "PAPER bob"), ("PAPER ann", "DOUBT: torn")])
  desk.seat("carl")
  desk.accept(["BATCH b2 1", "PAPER ann", "END b2", "VOID v1: a copy"])
  if is_sealed { desk.accept(["SEAL 2"]) }
  desk.state
}

fn keyed_by(clerk: Str, paper: Paper) -> Batch { Batch { clerk, papers: [paper] } }

test "a check is saved only before the seal, by another clerk, and of a whole batch in the box" {
  is_sealed = each(false, true)
  box = checked_box(is_sealed)
  check = keyed_by("cora", :ranked([0]))
  expect is_allowed(box, state => state.checks.insert("b2", check)) == not is_sealed
  expect not is_allowed(box, state => state.checks.insert("b2", Batch { ..check, clerk: "carl" }))
  expect not is_allowed(box, state => state.checks.insert("b2", Batch { ..check, papers: [] }))
  expect not is_allowed(box, state => state.checks.insert("b9", check))
}

test "a check is never edited, and is voided just when its batch is" {
  box = checked_box(false)
  check = box.checks.get("b1") else panic("it was checked")
  expect not is_allowed(box, state => state.checks.put("b1", Batch { ..check, clerk: "cleo" }))
  expect not is_allowed(box, state => state.checks.remove("b1"))
  expect not is_allowed(box, state => state.voided_checks.put("v1", check))
  expect not is_allowed(box, state => state.voided_checks.remove("v1"))

  (voids_batch, removes_check, keeps_check) =
    (each(false, true), each(false, true), each(false, true))
  expect (voids_batch == removes_check and removes_check == keeps_check)
    == is_allowed(box, state => {
      if voids_batch {
        state.voided.insert("b1", state.batches.get("b1") else panic("it was entered"))
        state.batches.remove("b1")
        state.paper_count -= 1
      }

      if removes_check { state.checks.remove("b1") }
      if keeps_check { state.voided_checks.insert("b1", check) }
    })
}

test "what a check finds has to be listed, and nothing else may be" {
  box = checked_box(false)
  is_listed = each(false, true)
  expect is_listed == is_allowed(box, state => {
    state.checks.insert("b2", keyed_by("cora", :ranked([0, 1])))
    if is_listed { state.unsettled.insert(("b2", 1), ()) }
  })

  expect is_listed == is_allowed(box, state => {
    state.checks.insert("b2", keyed_by("cora", :doubtful("torn")))
    if is_listed { state.unruled.insert(("b2", 1), "torn") }
  })

  id: PaperId = each(("b1", 1), ("b2", 1), ("v1", 1))
  expect not is_allowed(box, state => state.unsettled.insert(id, ()))
}

test "a difference is always either waiting or settled, and is settled for good by the seal" {
  var desk = console.opened(1)
  desk.key_twice("b1", [("PAPER ann", "PAPER bob"), ("PAPER cy", "PAPER cy")])
  expect not is_allowed(desk.state, state => { state.phase = :sealed })
  expect not is_allowed(desk.state, state => state.unsettled.remove(("b1", 1)))
  expect not is_allowed(desk.state, state => state.decisions.put(("b1", 1), :stands(:first)))
  expect not is_allowed(desk.state, state => state.decisions.put(("b1", 2), :ruled(:rejected)))

  desk.accept(["SETTLE b1/1 first: as keyed"])
  is_sealed = each(false, true)
  if is_sealed { desk.accept(["SEAL 2"]) }
  expect not is_allowed(desk.state, state => state.decisions.remove(("b1", 1)))
  expect is_allowed(desk.state, state => state.decisions.put(("b1", 1), :stands(:second)))
    == not is_sealed
}

test "the box can't be sealed around a batch that lacks a required check" {
  var box = checked_box(false)
  expect is_allowed(box, state => { state.phase = :sealed })
  box.checking = :required
  expect not is_allowed(box, state => { state.phase = :sealed })
  box.checks.insert("b2", keyed_by("cora", :ranked([0])))
  expect is_allowed(box, state => { state.phase = :sealed })
}
