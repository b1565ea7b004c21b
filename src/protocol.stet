// Parses a line into a request. A line is a verb, some words, and perhaps a colon and a remark.
import ./reply { Refusal }
import ./terms { Code, max_code_size, max_remark_size, Remark }

pub table Verb | usage: Str {
  candidate    | "CANDIDATE code: full name"
}

pub type Request = add_candidate(code: Code, name: Remark)

pub fn parse_verb(line: Str) -> Verb? {
  Verb.from_name((try line.cut(':').0.words().first()).lower_ascii())
}

pub fn parse(verb: Verb, line: Str) -> Request {
  (head, remark) = line.cut(':')
  words = head.words().list()
  match (verb, words[1..], remark) {
    (:candidate, [code], some(name)) => :add_candidate(parse_code(code), parse_remark(name))
    else => fail Refusal(:usage, "write {verb.usage}")
  }
}

fn parse_code(word: Str) -> Code {
  Code.of(word.lower_ascii())
    else fail Refusal(:usage, "a code is 1 to {max_code_size} letters, digits or hyphens")
}

fn parse_remark(text: Str) -> Remark {
  Remark.of(text.trim())
    else fail Refusal(:usage, "write 1 to {max_remark_size} bytes of plain text after the colon")
}
