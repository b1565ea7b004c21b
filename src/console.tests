// Helpers that run commands as session.stet does, but with no disk and no sign-in.
import ./keying { Keying }
import ./orders
import ./papers { Batch }
import ./protocol
import ./queries
import ./reply { Reply }
import ./rounds
import ./staff
import ./state { State }

pub type Desk { pub state: State = State(), keying: Keying = Keying() }

// Returns a desk that has accepted each of these lines.
pub fn after(lines: [Str]) -> Desk {
  var desk = Desk {}
  desk.accept(lines)
  desk
}

// Returns a desk whose box is open, and whose candidates are Ann, Bob, Cy and Di.
pub fn opened(seats: Int) -> Desk {
  var desk = after(["ELECTION {seats}: Executive"])
  for name in ["Ann", "Bob", "Cy", "Di"] { desk.accept(["CANDIDATE {name}: {name}"]) }
  desk.accept(["OPEN"])
  desk
}

// Returns a desk whose box is sealed with these rankings in it.
pub fn sealed(seats: Int, rankings: [Str]) -> Desk {
  var desk = opened(seats)
  desk.accept(["BATCH b1 {rankings.size}"])
  for ranking in rankings { desk.accept(["PAPER {ranking}"]) }
  desk.accept(["END b1", "SEAL {rankings.size}"])
  desk
}

pub fn Desk.accept(edit self, lines: [Str]) {
  for line in lines {
    expect @send(line).lines().last() is some(last) and last.starts_with("OK")
  }
}

// A refused command's changes are discarded.
pub fn Desk.send(edit self, line: Str) -> Text {
  var state = copy @state
  reply = respond(edit state, edit @keying, line) catch refusal {
    return refusal.on_wire().trim_end()
  }

  @state = state
  reply.on_wire().trim_end()
}

fn respond(edit state: State, edit keying: Keying, line: Str) -> Reply {
  match protocol.parse(protocol.parse_verb(line) else panic("no such verb"), line) {
    :query(query) => queries.run(state, staff.user("carl", :clerk), query)
    :order(order) => Reply { summary: orders.run(edit state, order) }
    :key(keystroke) => Reply { summary: keying.run(state, keystroke) }
    :end_batch(label) => {
      summary = state.add_batch(label, Batch { clerk: "carl", papers: keying.finished(label) })
      keying = Keying()
      Reply { summary }
    }
    :count(draw) => {
      counted = rounds.next_round(state, draw)
      summary = rounds.save(edit state, counted)
      Reply { ..queries.sheet(state, counted.round.sheet.round), summary }
    }
    :login(_, _) | :quit | :watch(_) => panic("that needs a connection")
  }
}
