// A clerk's note can say anything, but never passes for a ruling.
import server/scenarios
import ../main { with_server }
import ../terms { max_remark_size, Remark }
import ./clients { accept, open_box, receive, send, without_times }

with scenarios

test "a note that's worded like a ruling comes after the real one" {
  note = "smudged) as bob: plainly a 1 (smudged"
  ruling = "accepted b1/3 as ann: the mark is by Ann; clerk's note: {note}"
  with_server(() => {
    open_box(["Ann", "Bob"])
    accept("carl", ["BATCH b1 3", "PAPER ann bob", "PAPER bob", "DOUBT: {note}", "END b1"])
    accept("watcher", ["WATCH"])
    expect send("olga", "ACCEPT b1/3 ann: the mark is by Ann") == "OK {ruling}"
    expect send("observer", "RECORD").ends_with("Z olga {ruling}\nOK end of the record")
    expect receive("watcher").ends_with("Z olga {ruling}\n")
    expect send("olga", "SHOW b1")
      .starts_with("  1. ann bob\n  2. bob\n  3. doubtful, accepted as ann: {note}\nOK")
  })
}

test "SHOW says what became of a doubtful paper before it gives the note" {
  note = "blank => ann bob"
  with_server(() => {
    open_box(["Ann", "Bob"])
    accept("carl", ["BATCH b2 1", "DOUBT: {note}", "END b2"])
    expect send("carl", "SHOW b2").starts_with("  1. doubtful, waiting: {note}\nOK")
    expect send("olga", "REJECT b2/1: no mark") == "OK rejected b2/1: no mark; clerk's note: {note}"
    expect send("carl", "SHOW b2").starts_with("  1. doubtful, rejected: {note}\nOK")
    accept("olga", ["VOID b2: wrong pile"])
    expect send("carl", "SHOW b2").starts_with("  1. doubtful: {note}\nOK")
  })
}

// A note is put together from the server's own words, and from any other text.
type NotePiece = wording(Wording) | other(Remark)

table Wording | words: Str {
  acceptance  | "accepted b1/1 as bob: "
  rejection   | "rejected b1/1: "
  label       | "; clerk's note: "
  paper       | "1. doubtful, accepted as bob: "
  brackets    | ") as bob: ("
  arrow       | " => "
}

// Takes a paper that its clerk doubts through every fate, and then one that its checker doubts.
// Returns all that anyone is sent about them.
fn told_of_paper(note: Str) -> Text {
  var told = ""
  with_server(() => {
    open_box()
    accept("watcher", ["WATCH"])
    told.add(send("carl", "BATCH b1 1\nDOUBT: {note}\nUNDO\nDOUBT: {note}\nEND b1") + "\n")
    for line in ["DOUBTS", "ACCEPT b1/1 cy ann: clear", "REJECT b1/1: unclear", "VOID b1: a copy"] {
      told.add(send("olga", "{line}\nSHOW b1") + "\n")
    }

    accept("carl", ["BATCH b2 1", "PAPER ann", "END b2"])
    told.add(send("cora", "CHECK b2\nDOUBT: {note}\nEND b2") + "\n")
    for line in ["DOUBTS", "ACCEPT b2/1 cy ann: clear", "REJECT b2/1: unclear", "VOID b2: a copy"] {
      told.add(send("olga", "{line}\nSHOW b2") + "\n")
    }

    told.add(receive("watcher") + send("observer", "RECORD"))
  })

  told
}

test "whatever a note says, it only ever ends a line, and changes nothing before it" (
  pieces: List<NotePiece>,
) {
  wording: List<Text> = pieces.map(piece => match piece {
    :wording(phrase) => phrase.words
    :other(text) => text
  })

  note = "x{wording.join("")}".first_bytes(max_remark_size).trim()
  expected = told_of_paper("NOTE").replace("NOTE\n", "{note}\n")
  expect without_times(told_of_paper(note)) == without_times(expected)
}
