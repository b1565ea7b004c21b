// A desk runs commands through real sessions, but with no connection, no disk and no record.
import ./commands
import ./host { Change, Host }
import ./protocol
import ./session { Session }
import ./staff { Role, User }
import ./state { State }

pub type Desk {
  pub state: State = State(),
  officer: Session = session.signed_in(staff.user("olga", :officer)),
  seated: Session = session.signed_in(staff.user("carl", :clerk)),
}

type InMemory { saved: State }

InMemory is Host {
  fn state(self) -> Frozen<State> { Frozen.of(copy @saved) }

  fn save(edit self, _by: Text, change: Change) -> Text {
    var draft = copy @saved
    what = change.apply(edit draft)
    @saved = draft
    what
  }

  fn sign_in(self, _role: Role, _token: Str) -> User { panic("a desk has no tokens") }
}

// From now on, papers are keyed and read as this person. Olga gives the orders, whoever is seated.
pub fn Desk.seat(edit self, name: Str) {
  @seated = session.signed_in(staff.user(name, if name == "olga" { :officer } else { :clerk }))
}

// Has Carl enter a batch, and Cora check it. Each paper is a pair of lines, his and hers.
pub fn Desk.key_twice(edit self, label: Str, papers: [(Str, Str)]) {
  @seat("carl")
  @accept(["BATCH {label} {papers.size}"])
  for (first, _) in papers { @accept([first]) }
  @accept(["END {label}"])

  @seat("cora")
  @accept(["CHECK {label}"])
  for (_, second) in papers { @accept([second]) }
  @accept(["END {label}"])
}

// Returns a desk that has accepted each of these lines.
pub fn after(lines: [Text]) -> Desk {
  var desk = Desk {}
  desk.accept(lines)
  desk
}

const four_rivals = commands.named(["Ann", "Bob", "Cy", "Di"])

// Returns a desk whose box is open.
pub fn opened(seats: Int, candidates: [Text] = four_rivals) -> Desk {
  after(commands.setup(seats, "Executive", candidates) + ["OPEN"])
}

// Returns a desk whose box is sealed with these rankings in it.
pub fn sealed(seats: Int, rankings: [Str], candidates: [Text] = four_rivals) -> Desk {
  var desk = opened(seats, candidates)
  desk.accept(commands.batch("b1", rankings) + ["SEAL {rankings.size}"])
  desk
}

pub fn Desk.accept(edit self, lines: [Text]) {
  for line in lines {
    expect @send(line).lines().last() is some(last) and last.starts_with("OK")
  }
}

// Indents each line as a reply does, even a blank one, which a literal can't show.
pub fn indented(text: Str) -> Text { text.lines().map(line => "  {line}\n").join("") }

pub fn Desk.send(edit self, line: Str) -> Text {
  verb = protocol.parse_verb(line) else panic("no such verb")
  edit sender = if verb.access is :officer { @officer } else { @seated }
  request = protocol.parse(line, sender.user?.role) catch refusal {
    return sender.refuse(refusal).trim_end()
  }

  var memory = InMemory { saved: copy @state }
  answer = sender.answer(edit memory, request)
  @state = memory.saved
  answer.trim_end()
}
