// A slow, plain count, written from the words of README.md and NOTES.md. It shares no code with the
// real one. It looks at every paper in every round, and adds each total up afresh.

pub type State = hopeful | won | out

data Slip { ranking: List<u8>, holder: Int?, value: Int }

pub type Model {
  seats: Int,
  quota: Int,
  slips: List<Slip>,
  pub readonly states: List<State>,
  retained: List<Int>,
  history: List<List<Int>> = [],
}

pub fn Model.new(rankings: [List<u8>], candidates: Size, seats: Int) -> Model {
  var model = Model {
    seats,
    quota: (rankings.size / (seats + 1) + 1) * 100_000,
    slips: rankings.map(ranking => Slip { ranking, holder: Int(ranking[0]), value: 100_000 }),
    states: List.filled(candidates, State.hopeful),
    retained: List.filled(candidates, 0),
  }

  model.end_round()
  model
}

pub fn Model.totals(self) -> List<Int> {
  List.filled_by(@states.size, who => @retained[who] + @held_by(who))
}

// What's held by nobody is exhausted.
pub fn Model.held_by(self, who: Int?) -> Int {
  @slips.filter(slip => slip.holder == who).sum(slip => slip.value)
}

// Returns those whose votes could move next. Several mean a drawing of lots, and none the end.
pub fn Model.due(self) -> List<Int> {
  if @states.count(state => state is :won) == @seats { return [] }

  everyone = List.filled_by(@states.size, who => who)
  over = everyone.filter(who => @totals()[who] > @quota)
  pool = if over.is_empty() { everyone.filter(who => @states[who] is :hopeful) } else { over }
  sign = if over.is_empty() { 1 } else { -1 }
  careers = everyone.map(who => @history.reversed().map(totals => sign * totals[who]))
  pool.filter(who => pool.all(other => careers[who] <= careers[other]))
}

pub fn Model.move_votes_of(edit self, who: Int) {
  total = @totals()[who]
  has_won = @states[who] is :won
  if has_won { @retained[who] = @quota } else { @states[who] = :out }

  for edit slip in @slips {
    if slip.holder != some(who) { continue }
    if has_won { slip.value = slip.value * (total - @quota) / total }
    slip.holder =
      slip.ranking.map(choice => Int(choice)).filter(choice => @states[choice] is :hopeful).first()
  }

  @end_round()
}

fn Model.end_round(edit self) {
  totals = @totals()
  for who, total in totals {
    if total >= @quota { @states[who] = :won }
  }

  if @states.count(state => state is not :out) == @seats {
    @states = @states.map(state => if state is :out { State.out } else { State.won })
  }

  @history.push(totals)
}
