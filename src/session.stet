// One client's side of the console: who they are, and what their lines do.
import cores
import ./host { Change, Host }
import ./keying { Keying }
import ./orders
import ./papers { Batch }
import ./protocol { Draw, Request }
import ./queries
import ./reply { Refusal, Reply }
import ./rounds
import ./staff { User }
import ./state { State }
import ./terms { Code }

pub type Session {
  pub readonly user: User? = none,
  pub readonly is_over: Bool = false,
  pub readonly next_news: Int? = none,  // the line of the record that a watcher gets next
  keying: Keying = Keying(),
}

pub fn Session.new() -> Session { Session {} }

// Returns the reply or the refusal, as it's sent.
pub fn Session.answer(edit self, edit host: any Host, request: Request) -> Text {
  proved require request.access().admits(@user?.role)

  @respond(edit host, request).on_wire() catch refusal { @refuse(refusal) }
}

fn Session.respond(edit self, edit host: any Host, request: Request) -> Reply {
  proved require request.access().admits(@user?.role)

  // Only the officer gives orders and counts, and only a clerk enters or checks papers.
  spec role = (old @user)?.role
  claim before orders.run(_, _) { role is some(:officer) }
  claim before Session.count(_, _, _) { role is some(:officer) }
  claim before rounds.save(_, _) { role is some(:officer) }
  claim before State.add_batch(_, _, _) { role is some(:clerk) }
  claim before State.add_check(_, _, _) { role is some(:clerk) }
  claim before Keying.run(_, _, _, _) { role is some(:clerk) }

  // A batch or check has one clerk from its first line to its last, and goes under their name.
  spec signed_in = old @user
  claim if (old @keying).has_draft() or @keying.has_draft() { @user == signed_in }
  claim before State.add_batch(_, _, handed_in) { some(handed_in.clerk) == signed_in?.name }
  claim before State.add_check(_, _, handed_in) { some(handed_in.clerk) == signed_in?.name }

  // There's no way round those.
  claim never uses State.describe except [orders.run]
  claim never uses State.add_candidate except [orders.run]
  claim never uses State.strike except [orders.run]
  claim never uses State.set_checking except [orders.run]
  claim never uses State.open except [orders.run]
  claim never uses State.rule except [orders.run]
  claim never uses State.settle except [orders.run]
  claim never uses State.void except [orders.run]
  claim never uses State.seal except [orders.run]
  claim never uses State.add_round except [rounds.save]

  // An observer changes nothing, and isn't read a batch.
  claim before Session.save(_, _, _) { role is not none }
  claim before queries.run(_, _, query) { role is not none or query is not :show(_) }

  // Only the officer is shown the rankings that differ.
  claim before queries.run(_, _, query) { role is some(:officer) or query is not :differences }

  // A query is answered for whoever is signed in, which is what privacy.stet goes by.
  claim before queries.run(_, reader, _) { reader == signed_in }

  match request {
    :login(wanted, token) => {
      @keying.ensure_no_draft()
      user = host.sign_in(wanted, token)
      @user = user
      Reply { summary: "signed in as {wanted.name} {user.name}" }
    }
    :quit => {
      @is_over = true
      Reply { summary: "goodbye" }
    }
    :watch(first) => {
      next = first else (host.state().record.size() + 1)
      @next_news = next
      Reply { summary: "watching from line {next} of the record" }
    }
    :query(query) => queries.run(host.state(), @user, query)
    :order(order) => Reply { summary: @save(edit host, :order(order)) }
    :key(keystroke) => Reply { summary: @keying.run(host.state(), @name(), keystroke) }
    :end(label) => @hand_in(edit host, label)
    :count(draw) => @count(edit host, draw)
  }
}

// Returns the refusal as it's sent, and ends the session if it has to. A stranger whose line isn't
// a command may be speaking another protocol, so their later lines mustn't be run. From someone who
// has signed in, it's just a typing mistake.
pub fn Session.refuse(edit self, refusal: Refusal) -> Text {
  if refusal.kind is :token or (refusal.kind is :unknown and @user is none) { @is_over = true }
  refusal.on_wire()
}

pub fn Session.has_news(self, host: any Host) -> Bool {
  @next_news is some(number) and host.state().record.has(number)
}

pub fn Session.take_news(edit self, host: any Host) -> List<Text> {
  number = @next_news else panic("only a watcher has news")
  @next_news = number + 1
  queries.news(host.state(), number) else panic("the record only grows")
}

// Saves the batch or check that's being keyed. If that fails, the clerk still has it.
fn Session.hand_in(edit self, edit host: any Host, label: Code) -> Reply {
  clerk = @name()
  summary = if @keying.is_checking(label) {
    // If it can no longer be saved, there's no point in putting its count right first.
    _ = host.state().batch_to_check(label, clerk)
    check = Batch { clerk, papers: @keying.finished(label) }
    @save(edit host, :check(label, check))
  } else {
    batch = Batch { clerk, papers: @keying.finished(label) }
    @save(edit host, :batch(label, batch))
  }

  @keying = Keying()
  Reply { summary }
}

// The round is worked out before the change, so that observers are served meanwhile. The papers are
// sealed, so all that can go stale is the round that it follows, which saving rules out.
fn Session.count(self, edit host: any Host, draw: Draw?) -> Reply {
  snapshot = host.state()
  counted = cores.compute(() => rounds.next_round(snapshot, draw))
    else fail Refusal(:busy, "the round was interrupted")
  number = counted.round.sheet.round
  summary = @save(edit host, :round(counted))
  Reply { ..queries.sheet(host.state(), number), summary }
}

fn Session.name(self) -> Text {
  @user?.name else panic("a verb that changes the election is open to anyone")
}

fn Session.save(self, edit host: any Host, change: Change) -> Text {
  // Only what's asked for is handed in.
  claim before State.add_batch(_, label, batch) { identical(change, :batch(label, batch)) }
  claim before State.add_check(_, label, check) { identical(change, :check(label, check)) }

  host.save(@name(), change)
}
