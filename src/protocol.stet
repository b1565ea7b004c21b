// Parses a line into a request. A line is a verb, some words, and perhaps a colon and a remark.
import ./reply { Refusal }
import ./staff { Role }
import ./terms { Code, max_code_size, max_candidates, max_remark_size, Remark, Seats }

// Who may use a verb.
pub type Access = anyone | clerk | officer

pub table Access.admits(self, role: Role?) -> Bool {
  :anyone  | _              => true
  :clerk   | some(:clerk)   => true
  :officer | some(:officer) => true
  _        | _              => false
}

pub table Verb | access: Access | usage: Str                  | purpose: Str {
  help         | :anyone        | "HELP"                      | "list the commands"
  login        | :anyone        | "LOGIN officer|clerk token" | "sign in"
  quit         | :anyone        | "QUIT"                      | "leave"
  record       | :anyone        | "RECORD [line]"             | "who did what, and when"
  status       | :anyone        | "STATUS"                    | "where the election stands"
  election     | :officer       | "ELECTION seats: title"     | "say what's being elected"
  candidate    | :officer       | "CANDIDATE code: full name" | "add a candidate"
  strike       | :officer       | "STRIKE code"               | "remove a candidate"
  open         | :officer       | "OPEN"                      | "end the setup, and open the box"
}

pub type Request = login(role: Role, token: Text) | quit | query(Query) | order(Order)

// These only read.
pub type Query = help | record(first: Int) | status

// These are the officer's changes to the election.
pub type Order =
  | describe(seats: Seats, title: Remark)
  | add_candidate(code: Code, name: Remark)
  | strike(code: Code)
  | open

pub fn parse_verb(line: Str) -> Verb? {
  Verb.from_name((try line.cut(':').0.words().first()).lower_ascii())
}

pub fn parse(verb: Verb, line: Str) -> Request {
  // A token may have a colon in it.
  (head, remark) = if verb is :login { (line, none) } else { line.cut(':') }
  words = head.words().list()
  match (verb, words[1..], remark) {
    (:help, [], none) => :query(:help)
    (:login, [role, token], none) if Role.from_name(role.lower_ascii()) is some(known) =>
      :login(known, token)
    (:quit, [], none) => :quit
    (:record, [], none) => :query(:record(1))
    (:record, [first], none) => :query(:record(parse_number(first)))
    (:status, [], none) => :query(:status)
    (:election, [seats], some(title)) => :order(:describe(parse_seats(seats), parse_remark(title)))
    (:candidate, [code], some(name)) => :order(:add_candidate(parse_code(code), parse_remark(name)))
    (:strike, [code], none) => :order(:strike(parse_code(code)))
    (:open, [], none) => :order(:open)
    else => fail Refusal(:usage, "write {verb.usage}")
  }
}

fn parse_number(word: Str) -> Int {
  if word.parse_digits(10) is some(number) and number >= 1 { return number }
  fail Refusal(:usage, "a number has to be whole, and 1 or more")
}

fn parse_seats(word: Str) -> Seats {
  Seats.of(parse_number(word))
    else fail Refusal(:full, "there can be at most {max_candidates} seats")
}

fn parse_code(word: Str) -> Code {
  Code.of(word.lower_ascii())
    else fail Refusal(:usage, "a code is 1 to {max_code_size} letters, digits or hyphens")
}

fn parse_remark(text: Str) -> Remark {
  Remark.of(text.trim())
    else fail Refusal(:usage, "write 1 to {max_remark_size} bytes of plain text after the colon")
}
