// Compares the server's box with a plain list, which shares no code with it.
import server/scenarios { close, power_loss, start }
import ../main { with_server }
import ../papers { Side }
import ./clients { open_box, send, sign_in }

with scenarios

// With so few labels and places, steps often name the same paper. "b1" is a prefix of "b10".
type Label = b1 | b10 | b2
type Marked = ann | bob | cy
type Place = Int where 1 <= it <= 3
type Slips = List<Marked?> where 1 <= it.size <= 3  // A doubtful paper is none.

type Step =
  | enter(Label, Slips)
  | check(Label, Slips)  // The slips are repeated, or cut short, to fit the batch.
  | rule(Label, Place, Marked?)
  | settle(Label, Place, Side)
  | void(Label)
  | lose_power

type Steps = List<Step> where it.size <= 18

type Fate = keyed(Marked) | waiting | accepted(Marked) | rejected

// `difference` has the two keyings, if they're different rankings.
data Slip { label: Label, place: Int, fate: Fate, difference: (Marked, Marked)? = none }

// A plain list of the papers in the box, written from NOTES.md.
type PlainBox { slips: List<Slip> = [], used: List<Label> = [], checked: List<Label> = [] }

fn PlainBox.size_of(self, label: Label) -> Size { @slips.count(slip => slip.label == label) }

// Returns whether the step is allowed.
fn PlainBox.apply(edit self, step: Step) -> Bool {
  match step {
    :enter(label, slips) => {
      if @used.has(label) { return false }
      @used.push(label)
      for at, marked in slips {
        fate: Fate = if marked is some(first) { :keyed(first) } else { :waiting }
        @slips.push(Slip { label, place: at + 1, fate })
      }
    }
    :check(label, slips) => {
      if @size_of(label) == 0 or @checked.has(label) { return false }
      @checked.push(label)
      for edit slip in @slips {
        second = slips[(slip.place - 1) % slips.size]
        if slip.label == label and slip.fate is :keyed(first) and second != some(first) {
          slip.fate = :waiting
          slip.difference = second.map(other => (first, other))
        }
      }
    }
    :settle(label, place, side) => {
      at = @slips.find_where(slip => slip.label == label and slip.place == place) else return false
      (first, second) = @slips[at].difference else return false
      @slips[at].fate = :accepted(if side is :first { first } else { second })
    }
    :rule(label, place, marked) => {
      at = @slips.find_where(slip => slip.label == label and slip.place == place) else return false
      if @slips[at].fate is :keyed(_) { return false }
      @slips[at].fate = if marked is some(first) { :accepted(first) } else { :rejected }
    }
    :void(label) => {
      if not @slips.any(slip => slip.label == label) { return false }
      @slips.retain(slip => slip.label != label)
      @checked.retain(other => other != label)
    }
    :lose_power => {}
  }

  true
}

fn PlainBox.votes(self, marked: Marked) -> Int {
  @slips.count(slip => slip.fate == :keyed(marked) or slip.fate == :accepted(marked))
}

fn key_slips(slips: [Marked?]) -> Text {
  keyed: List<Text> =
    slips.map(marked => if marked is some(first) { "PAPER {first.name}" } else { "DOUBT: torn" })

  keyed.join("\n")
}

// Returns whether the server accepted the step.
fn play(plain: PlainBox, step: Step) -> Bool {
  reply = match step {
    :enter(label, slips) =>
      send("carl", "BATCH {label.name} {slips.size}\n{key_slips(slips)}\nEND {label.name}")
    :check(label, slips) => {
      fitted = List.filled_by(plain.size_of(label), at => slips[at % slips.size])
      send("cora", "CHECK {label.name}\n{key_slips(fitted)}\nEND {label.name}")
    }
    :settle(label, place, side) => send("olga", "SETTLE {label.name}/{place} {side.name}: clear")
    :rule(label, place, some(first)) =>
      send("olga", "ACCEPT {label.name}/{place} {first.name}: clear")
    :rule(label, place, none) => send("olga", "REJECT {label.name}/{place}: unclear")
    :void(label) => send("olga", "VOID {label.name}: a copy")
    :lose_power => {
      for name in ["olga", "carl", "cora"] { close(name) }
      power_loss()
      start([])
      for name in ["olga", "carl", "cora"] { sign_in(name) }
      return true
    }
  }

  expect not reply.contains("ERR down")  // That's how a broken rule of the saved election shows.
  not reply.contains("ERR")
}

fn play_both(edit plain: PlainBox, step: Step) {
  was_accepted = play(plain, step)
  expect was_accepted == plain.apply(step)
  waiting: List<Text> = plain.slips.filter(slip => slip.fate is :waiting).map(slip => {
    id = "  {slip.label.name}/{slip.place}"
    (first, second) = slip.difference else return "{id} torn"
    "{id} first: {first.name}; second: {second.name}"
  })

  expect send("olga", "DOUBTS\nDIFFERENCES")
      .lines()
      .filter(line => line.starts_with("  "))
      .map(line => "{line}")
      .sorted()
    == waiting.sorted()

  differences = plain.slips.filter(slip => slip.difference is not none)
  unsettled = differences.count(slip => slip.fate is :waiting)
  status = send("olga", "STATUS")
  expect status.contains("Batches checked: {plain.checked.size} of ")
  expect status.contains("Differences: {differences.size - unsettled} settled, {unsettled} waiting")
}

test "whatever is keyed, checked, decided and voided, the first sheet counts what a plain list does" (
  keyed_twice: List<(Label, Slips, Slips)>,
  steps: Steps,
  last_ruling: Marked?,
  last_side: Side?,
) {
  with_server(() => {
    open_box()
    var plain = PlainBox {}

    // Steps alone seldom leave a difference in the box.
    for (label, first, second) in keyed_twice.first_items(2) {
      play_both(edit plain, :enter(label, first))
      play_both(edit plain, :check(label, second))
    }

    for step in steps { play_both(edit plain, step) }

    for slip in plain.slips.filter(slip => slip.fate is :waiting) {
      has_doubts = plain.slips.any(other => other.fate is :waiting and other.difference is none)
      expect send("olga", "SEAL {plain.slips.size}")
        == if has_doubts {
          "ERR phase: rule on every paper in DOUBTS first"
        } else {
          "ERR phase: settle every paper in DIFFERENCES first"
        }

      if slip.difference is not none and last_side is some(side) {
        play_both(edit plain, :settle(slip.label, slip.place, side))
      } else {
        play_both(edit plain, :rule(slip.label, slip.place, last_ruling))
      }
    }

    valid = Marked.all.sum(marked => plain.votes(marked))
    expect send("olga", "SEAL {plain.slips.size}").starts_with("OK") == (valid > 0)
    if valid == 0 { return }

    rows = send("olga", "COUNT").lower_ascii().lines().map(line => line.words().list().join(" "))
    expect rows.any(row => row.starts_with("valid vote 0.00000 +{valid}.00000 {valid}.00000"))
    for marked in Marked.all {
      votes = plain.votes(marked)
      change: Text = if votes > 0 { " +{votes}.00000" } else { "" }
      expect rows.any(row => row.starts_with("{marked.name} 0.00000{change} {votes}.00000"))
    }
  })
}
