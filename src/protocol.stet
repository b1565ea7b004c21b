// Parses a line into a request. A line is a verb, some words, and perhaps a colon and a remark.
import ./names
import ./papers { PaperId, Side }
import ./reply { Refusal }
import ./staff { Role }
import ./terms {
  BatchSize, Checking, Code, max_batch_size, max_code_size, max_candidates, max_remark_size, Remark,
  Seats,
}

// Who may use a verb.
pub type Access = anyone | staff | clerk | officer

pub table Access.admits(self, role: Role?) -> Bool {
  :anyone  | _              => true
  :staff   | some(_)        => true
  :clerk   | some(:clerk)   => true
  :officer | some(:officer) => true
  _        | _              => false
}

pub table Verb | access: Access | usage: Str                             | purpose: Str {
  help         | :anyone        | "HELP"                                 | "list the commands"
  login        | :anyone        | "LOGIN officer|clerk token"            | "sign in"
  quit         | :anyone        | "QUIT"                                 | "leave"
  record       | :anyone        | "RECORD [line]"                        | "who did what, and when"
  status       | :anyone        | "STATUS"                               | "where the election stands"
  doubts       | :anyone        | "DOUBTS"                               | "the papers that await a ruling"
  batches      | :anyone        | "BATCHES [label]"                      | "the batches in the box"
  sheet        | :anyone        | "SHEET [round]"                        | "a round's sheet, or the latest"
  working      | :anyone        | "WORKING round [line]"                 | "the papers that moved in a round"
  result       | :anyone        | "RESULT"                               | "the whole count on one sheet, once it's complete"
  watch        | :anyone        | "WATCH [line]"                         | "get the record and sheets as they come"
  election     | :officer       | "ELECTION seats: title"                | "say what's being elected"
  candidate    | :officer       | "CANDIDATE code: full name"            | "add a candidate"
  strike       | :officer       | "STRIKE code"                          | "remove a candidate"
  checks       | :officer       | "CHECKS required|optional"             | "say whether every batch has to be checked"
  open         | :officer       | "OPEN"                                 | "end the setup, and open the box"
  batch        | :clerk         | "BATCH label papers"                   | "begin a batch, giving your hand count"
  check        | :clerk         | "CHECK label"                          | "begin keying another clerk's batch again"
  paper        | :clerk         | "PAPER code code ..."                  | "key a paper, first choice first"
  doubt        | :clerk         | "DOUBT: what's on it"                  | "key a doubtful or blank paper"
  undo         | :clerk         | "UNDO"                                 | "take back the last paper"
  cancel       | :clerk         | "CANCEL"                               | "drop the unfinished batch or check"
  end          | :clerk         | "END label"                            | "put the batch in the box, or save the check"
  show         | :staff         | "SHOW label"                           | "read a batch back"
  void         | :officer       | "VOID label: reason"                   | "take a batch out of the box"
  accept       | :officer       | "ACCEPT label/n code code ...: reason" | "rule how a doubtful or differing paper reads"
  reject       | :officer       | "REJECT label/n: reason"               | "rule a doubtful or differing paper invalid"
  differences  | :officer       | "DIFFERENCES"                          | "the papers whose two keyings await a decision"
  settle       | :officer       | "SETTLE label/n first|second: reason"  | "say which keying of a paper is right"
  seal         | :officer       | "SEAL papers"                          | "seal the box, giving the total you expect"
  count        | :officer       | "COUNT"                                | "count the next round"
  lot          | :officer       | "LOT code [round]: how it was drawn"   | "enter who was drawn, and count on"
}

pub type Request =
  | login(role: Role, token: Text)
  | quit
  | watch(first: Int?)
  | query(Query)
  | order(Order)
  | key(Keystroke)
  | end(label: Code)
  | count(draw: Draw?)

// The result of a drawing of lots. `round` is the round that it's to decide, if the officer said.
pub data Draw { candidate: Code, round: Int? = none, how: Remark }

// These only read.
pub type Query =
  | help
  | record(first: Int)
  | status
  | doubts
  | differences
  | batches(first: Text)
  | show(label: Code)
  | sheet(round: Int?)
  | working(round: Int, first: Int)
  | result

// These are the officer's changes to the election.
pub type Order =
  | describe(seats: Seats, title: Remark)
  | add_candidate(code: Code, name: Remark)
  | strike(code: Code)
  | set_checking(Checking)
  | open
  | void(label: Code, reason: Remark)
  | accept(paper: PaperId, ranking: List<Code>, reason: Remark)
  | reject(paper: PaperId, reason: Remark)
  | settle(paper: PaperId, side: Side, reason: Remark)
  | seal(expected: Int)

// These change only the batch or check that a clerk is typing.
pub type Keystroke =
  | begin(label: Code, expected: BatchSize)
  | begin_check(label: Code)
  | paper(ranking: List<Code>)
  | doubt(note: Remark)
  | undo
  | cancel

// Who may make the request.
pub spec fn Request.access(self) -> Access {
  match self {
    :order(_) | :count(_) | :query(:differences) => :officer
    :key(_) | :end(_) => :clerk
    :query(:show(_)) => :staff
    :query(_) | :login(_, _) | :quit | :watch(_) => :anyone
  }
}

// `role` is none for an observer. A verb that's meant for someone else is refused before the rest
// of its line is read.
pub fn parse(bytes: [u8], role: Role?) -> Request {
  claim if succeeds { result.access().admits(role) }

  line = bytes.utf8() else fail Refusal(:unknown, "that isn't UTF-8 text")
  verb = parse_verb(line) else fail Refusal(:unknown, "no such command, see HELP")
  if not verb.access.admits(role) {
    fail Refusal(:denied, "only {verb.access.name} logins may use {verb.name.upper_ascii()}")
  }

  parse_request(verb, line)
}

pub fn parse_verb(line: Str) -> Verb? {
  Verb.from_name((try line.cut(':').0.words().first()).lower_ascii())
}

fn parse_request(verb: Verb, line: Str) -> Request {
  // Access goes by the verb, so no verb may lead to a request that's meant for someone else.
  claim if succeeds { result.access() == verb.access }

  // A token may have a colon in it.
  (head, remark) = if verb is :login { (line, none) } else { line.cut(':') }
  words = head.words().list()
  match (verb, words[1..], remark) {
    (:help, [], none) => :query(:help)
    (:login, [role, token], none) if Role.from_name(role.lower_ascii()) is some(known) =>
      :login(known, token)
    (:quit, [], none) => :quit
    (:record, [], none) => :query(:record(1))
    (:record, [first], none) => :query(:record(parse_number(first)))
    (:watch, [], none) => :watch(none)
    (:watch, [first], none) => :watch(parse_number(first))
    (:status, [], none) => :query(:status)
    (:election, [seats], some(title)) => :order(:describe(parse_seats(seats), parse_remark(title)))
    (:candidate, [code], some(name)) => :order(:add_candidate(parse_code(code), parse_remark(name)))
    (:strike, [code], none) => :order(:strike(parse_code(code)))
    (:checks, [word], none) if Checking.from_name(word.lower_ascii()) is some(checking) =>
      :order(:set_checking(checking))
    (:open, [], none) => :order(:open)
    (:batch, [label, size], none) => :key(:begin(parse_code(label), parse_batch_size(size)))
    (:check, [label], none) => :key(:begin_check(parse_code(label)))
    (:paper, [_, ..], none) => :key(:paper(parse_codes(words[1..])))
    (:doubt, [], some(note)) => :key(:doubt(parse_remark(note)))
    (:undo, [], none) => :key(:undo)
    (:cancel, [], none) => :key(:cancel)
    (:end, [label], none) => :end(parse_code(label))
    (:batches, [], none) => :query(:batches(""))
    (:batches, [first], none) => :query(:batches(parse_code(first)))
    (:show, [label], none) => :query(:show(parse_code(label)))
    (:void, [label], some(reason)) => :order(:void(parse_code(label), parse_remark(reason)))
    (:doubts, [], none) => :query(:doubts)
    (:accept, [paper, _, ..], some(reason)) =>
      :order(:accept(parse_paper_id(paper), parse_codes(words[2..]), parse_remark(reason)))
    (:reject, [paper], some(reason)) => :order(:reject(parse_paper_id(paper), parse_remark(reason)))
    (:differences, [], none) => :query(:differences)
    (:settle, [paper, keying], some(reason))
      if Side.from_name(keying.lower_ascii()) is some(side) =>
        :order(:settle(parse_paper_id(paper), side, parse_remark(reason)))
    (:seal, [expected], none) => :order(:seal(parse_number(expected)))
    (:count, [], none) => :count(none)
    (:lot, [code], some(how)) =>
      :count(Draw { candidate: parse_code(code), how: parse_remark(how) })
    (:lot, [code, round], some(how)) => :count(Draw {
      candidate: parse_code(code),
      round: parse_number(round),
      how: parse_remark(how),
    })
    (:sheet, [], none) => :query(:sheet(none))
    (:sheet, [round], none) => :query(:sheet(parse_number(round)))
    (:working, [round], none) => :query(:working(parse_number(round), 1))
    (:working, [round, first], none) => :query(:working(parse_number(round), parse_number(first)))
    (:result, [], none) => :query(:result)
    else => fail Refusal(:usage, "write {verb.usage}")
  }
}

fn parse_number(word: Str) -> Int {
  if word.parse_digits(10) is some(number) and number >= 1 { return number }
  fail Refusal(:usage, "a number has to be whole, and 1 or more")
}

fn parse_seats(word: Str) -> Seats {
  Seats.of(parse_number(word))
    else fail Refusal(:full, "there can be at most {max_candidates} seats")
}

fn parse_batch_size(word: Str) -> BatchSize {
  BatchSize.of(parse_number(word))
    else fail Refusal(:full, "a batch has at most {max_batch_size} papers")
}

fn parse_code(word: Str) -> Code {
  Code.of(word.lower_ascii())
    else fail Refusal(:usage, "a code is 1 to {max_code_size} letters, digits or hyphens")
}

fn parse_codes(words: [Str]) -> List<Code> { words.map(word => parse_code(word)) }

fn parse_paper_id(word: Str) -> PaperId {
  (label, some(number)) =
    word.cut('/') else fail Refusal(:usage, "name a paper by its batch and number, as in b1/3")
  (parse_code(label), parse_number(number))
}

fn parse_remark(text: Str) -> Remark {
  if names.as_seen(text).is_empty() { fail Refusal(:usage, "write something after the colon") }
  Remark.of(text.trim())
    else fail Refusal(:usage, "write 1 to {max_remark_size} bytes of plain text after the colon")
}
