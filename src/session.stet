// One client's side of the console: who they are, and what their lines do.
import cores
import error
import net
import server/rules
import ./keying { Keying }
import ./orders
import ./papers { Batch }
import ./protocol { Draw, Request }
import ./queries
import ./reply { Refusal, Reply }
import ./rounds
import ./staff { Staff, User }
import ./state { database, Event, State }
import ./terms { Code }

pub type Session {
  pub readonly user: User? = none,
  pub readonly is_over: Bool = false,
  pub readonly next_news: Int? = none,  // the line of the record that a watcher gets next
  keying: Keying = Keying(),
}

pub fn Session.new() -> Session { Session {} }

pub fn Session.respond(edit self, staff: Staff, socket: net.Conn, request: Request) -> Reply {
  proved require request.access().admits(@user?.role)

  // Only the officer gives orders and counts, and only a clerk enters or checks papers.
  spec role = (old @user)?.role
  claim before orders.run(_, _) { role is some(:officer) }
  claim before Session.count(_, _) { role is some(:officer) }
  claim before State.add_batch(_, _, _) { role is some(:clerk) }
  claim before State.add_check(_, _, _) { role is some(:clerk) }
  claim before Keying.run(_, _, _, _) { role is some(:clerk) }

  // A batch or check has one clerk from its first line to its last, and goes under their name.
  spec signed_in = old @user
  claim if (old @keying).has_draft() or @keying.has_draft() { @user == signed_in }
  claim before State.add_batch(_, _, handed_in) { some(handed_in.clerk) == signed_in?.name }
  claim before State.add_check(_, _, handed_in) { some(handed_in.clerk) == signed_in?.name }

  // There's no way round those.
  claim never uses State.describe except [orders.run]
  claim never uses State.add_candidate except [orders.run]
  claim never uses State.strike except [orders.run]
  claim never uses State.set_checking except [orders.run]
  claim never uses State.open except [orders.run]
  claim never uses State.rule except [orders.run]
  claim never uses State.settle except [orders.run]
  claim never uses State.void except [orders.run]
  claim never uses State.seal except [orders.run]
  claim never uses State.add_round except [Session.count]

  // An observer changes nothing, and isn't read a batch.
  claim before Session.change(_, _) { role is not none }
  claim before queries.run(_, _, query) { role is not none or query is not :show(_) }

  // Only the officer is shown the rankings that differ.
  claim before queries.run(_, _, query) { role is some(:officer) or query is not :differences }

  // A query is answered for whoever is signed in, which is what privacy.stet goes by.
  claim before queries.run(_, reader, _) { reader == signed_in }

  match request {
    :login(wanted, token) => {
      @keying.ensure_no_draft()
      user = staff.sign_in(socket, wanted, token)
      @user = user
      Reply { summary: "signed in as {wanted.name} {user.name}" }
    }
    :quit => {
      @is_over = true
      Reply { summary: "goodbye" }
    }
    :watch(first) => {
      next = first else (database.state().record.size() + 1)
      @next_news = next
      Reply { summary: "watching from line {next} of the record" }
    }
    :query(query) => queries.run(database.state(), @user, query)
    :order(order) => Reply { summary: @change(state => orders.run(edit state, order)) }
    :key(keystroke) => Reply { summary: @keying.run(database.state(), @name(), keystroke) }
    :end(label) => @hand_in(label)
    :count(draw) => @count(draw)
  }
}

// Returns the refusal as it's sent, and ends the session if it has to. A stranger whose line isn't
// a command may be speaking another protocol, so their later lines mustn't be run. From someone who
// has signed in, it's just a typing mistake.
pub fn Session.refuse(edit self, refusal: Refusal) -> Text {
  if refusal.kind is :token or (refusal.kind is :unknown and @user is none) { @is_over = true }
  refusal.on_wire()
}

pub fn Session.has_news(self) -> Bool {
  @next_news is some(number) and database.state().record.has(number)
}

pub fn Session.take_news(edit self) -> List<Text> {
  number = @next_news else panic("only a watcher has news")
  @next_news = number + 1
  queries.news(database.state(), number) else panic("the record only grows")
}

// Saves the batch or check that's being keyed. If that fails, the clerk still has it.
fn Session.hand_in(edit self, label: Code) -> Reply {
  clerk = @name()
  summary = if @keying.is_checking(label) {
    // If it can no longer be saved, there's no point in putting its count right first.
    _ = database.state().batch_to_check(label, clerk)
    check = Batch { clerk, papers: @keying.finished(label) }
    @change(state => state.add_check(label, check))
  } else {
    batch = Batch { clerk, papers: @keying.finished(label) }
    @change(state => state.add_batch(label, batch))
  }

  @keying = Keying()
  Reply { summary }
}

// The round is worked out before the change, so that observers are served meanwhile. The papers are
// sealed, so all that can go stale is the round that it follows, which saving rules out.
fn Session.count(self, draw: Draw?) -> Reply {
  snapshot = database.state()
  counted = cores.compute(() => rounds.next_round(snapshot, draw))
    else fail Refusal(:busy, "the round was interrupted")
  number = counted.round.sheet.round
  summary = @change(state => rounds.save(edit state, counted))
  Reply { ..queries.sheet(database.state(), number), summary }
}

fn Session.name(self) -> Text {
  @user?.name else panic("a verb that changes the election is open to anyone")
}

// Runs `apply` on a draft of the election, and saves it along with a line of the record, which has
// the words that `apply` returns. If `apply` fails, nothing is saved.
fn Session.change(self, apply: pure fn(edit State) -> Text fails Refusal uses nothing) -> Text {
  by = @name()
  database.change(rules.no_caller(), (state, tx) => {
    rounds_before = state.rounds.size()
    what = apply(edit state)
    round: Int? = if state.rounds.size() > rounds_before { state.rounds.size() } else { none }
    state.add_to_record(Event { at: tx.now, by, what, round })
    what
  }) catch error.Error(failure) {
    Log.line("can't save a change: {failure}")
    outcome = if failure.had_no_effect() { "wasn't" } else { "may not have been" }
    fail Refusal(:down, "that {outcome} saved")
  }
}
