// Chooses whose votes move next, and breaks ties by earlier rounds. A candidate is their position
// on the slate.

// The largest surplus is passed on first, and the smallest total is excluded first.
pub type Task = surplus | exclusion

// Why this candidate was chosen. `tied` includes them.
pub type Grounds = outright | earlier_round(round: Int, tied: List<Size>) | lot(tied: List<Size>)

pub data Choice { task: Task, candidate: Size, grounds: Grounds }

// What the count has to do next.
pub type Next = ready(Choice) | tied(task: Task, candidates: List<Size>) | finished

// Each candidate's total at the end of one round.
pub type Totals = List<Size>

// In the latest round in which they differed, `first` was the one that the task calls for.
pub spec fn goes_before(task: Task, first: Size, second: Size, rounds: [Totals]) -> Bool {
  latest = rounds.last() else return false
  (ours, theirs) = (latest.get(first) else 0, latest.get(second) else 0)
  if ours == theirs {
    return goes_before(task, first, second, rounds[..rounds.size - 1])
  }

  if task is :surplus { ours > theirs } else { ours < theirs }
}

pub spec fn always_level(first: Size, second: Size, rounds: [Totals]) -> Bool {
  every totals in rounds { totals.get(first) == totals.get(second) }
}

// `rounds` runs from the first round to the latest.
pub fn choose(task: Task, candidates: [Size], rounds: [Totals]) -> Next {
  require not candidates.is_empty() and not rounds.is_empty()

  claim result is not :finished

  // Nobody is chosen unless the figures put them before everyone else.
  claim if result is :ready(choice) {
    choice.task == task
      and candidates.has(choice.candidate)
      and choice.grounds is not :lot(_)
      and every other in candidates {
        other == choice.candidate or goes_before(task, choice.candidate, other, rounds)
      }
  }

  // Lots are only drawn among those whom no round separates, and who go before all the rest.
  claim if result is :tied(tied_task, tied) {
    tied_task == task and tied.size >= 2 and every first in tied {
      candidates.has(first) and every other in candidates {
        if tied.has(other) {
          always_level(first, other, rounds)
        } else {
          goes_before(task, first, other, rounds)
        }
      }
    }
  }

  level_now = foremost(task, candidates, rounds[rounds.size - 1])
  var left = copy candidates
  for at, totals in reverse rounds {
    invariant left.size >= 1 and (at == rounds.size or left.size >= 2)
    invariant every first in left {
      candidates.has(first) and every other in candidates {
        if left.has(other) {
          always_level(first, other, rounds[at..])
            and goes_before(task, first, other, rounds)
              == goes_before(task, first, other, rounds[..at])
        } else {
          goes_before(task, first, other, rounds)
        }
      }
    }

    left = foremost(task, left, totals)
    if left is [candidate] {
      grounds: Grounds = if level_now.size == 1 {
        :outright
      } else {
        :earlier_round(at + 1, level_now)
      }

      return :ready(Choice { task, candidate, grounds })
    }
  }

  :tied(task, left)
}

// Returns those who have the highest total, for a surplus, or the lowest, for an exclusion.
fn foremost(task: Task, candidates: [Size], totals: Totals) -> List<Size> {
  theirs = candidates.map(candidate => totals[candidate])
  extreme = (if task is :surplus { theirs.max() } else { theirs.min() })
    else panic("there's nobody to choose from")
  candidates.filter(candidate => totals[candidate] == extreme)
}
