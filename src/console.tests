// Helpers that run commands as session.stet does, but with no disk and no sign-in.
import ./commands
import ./keying { Keying }
import ./orders
import ./papers { Batch }
import ./protocol
import ./queries
import ./reply { Reply }
import ./rounds
import ./staff { User }
import ./state { State }

pub type Desk {
  pub state: State = State(),
  keying: Keying = Keying(),
  user: User = staff.user("carl", :clerk),
}

// From now on, papers are keyed and read as this person. Any of them may give orders.
pub fn Desk.seat(edit self, name: Str) {
  @user = staff.user(name, if name == "olga" { :officer } else { :clerk })
}

// Has Carl enter a batch, and Cora check it. Each paper is a pair of lines, his and hers.
pub fn Desk.key_twice(edit self, label: Str, papers: [(Str, Str)]) {
  @seat("carl")
  @accept(["BATCH {label} {papers.size}"])
  for (first, _) in papers { @accept([first]) }
  @accept(["END {label}"])

  @seat("cora")
  @accept(["CHECK {label}"])
  for (_, second) in papers { @accept([second]) }
  @accept(["END {label}"])
}

// Returns a desk that has accepted each of these lines.
pub fn after(lines: [Text]) -> Desk {
  var desk = Desk {}
  desk.accept(lines)
  desk
}

const four_rivals = commands.named(["Ann", "Bob", "Cy", "Di"])

// Returns a desk whose box is open.
pub fn opened(seats: Int, candidates: [Text] = four_rivals) -> Desk {
  after(commands.setup(seats, "Executive", candidates) + ["OPEN"])
}

// Returns a desk whose box is sealed with these rankings in it.
pub fn sealed(seats: Int, rankings: [Str], candidates: [Text] = four_rivals) -> Desk {
  var desk = opened(seats, candidates)
  desk.accept(commands.batch("b1", rankings) + ["SEAL {rankings.size}"])
  desk
}

pub fn Desk.accept(edit self, lines: [Text]) {
  for line in lines {
    expect @send(line).lines().last() is some(last) and last.starts_with("OK")
  }
}

// Indents each line as a reply does, even a blank one, which a literal can't show.
pub fn indented(text: Str) -> Text { text.lines().map(line => "  {line}\n").join("") }

// A refused command's changes are discarded.
pub fn Desk.send(edit self, line: Str) -> Text {
  var state = copy @state
  reply = respond(edit state, edit @keying, @user, line) catch refusal {
    return refusal.on_wire().trim_end()
  }

  @state = state
  reply.on_wire().trim_end()
}

fn respond(edit state: State, edit keying: Keying, user: User, line: Str) -> Reply {
  verb = protocol.parse_verb(line) else panic("no such verb")
  match protocol.parse(line, if verb.access is :clerk { :clerk } else { :officer }) {
    :query(query) => queries.run(state, user, query)
    :order(order) => Reply { summary: orders.run(edit state, order) }
    :key(keystroke) => Reply { summary: keying.run(state, user.name, keystroke) }
    :end(label) => {
      batch = Batch { clerk: user.name, papers: keying.finished(label) }
      summary = if keying.is_checking(label) {
        state.add_check(label, batch)
      } else {
        state.add_batch(label, batch)
      }

      keying = Keying()
      Reply { summary }
    }
    :count(draw) => {
      counted = rounds.next_round(state, draw)
      summary = rounds.save(edit state, counted)
      Reply { ..queries.sheet(state, counted.round.sheet.round), summary }
    }
    :login(_, _) | :quit | :watch(_) => panic("that needs a connection")
  }
}
