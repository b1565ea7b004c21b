// These change the papers, and compare all that observers and checkers are sent.
import server/scenarios
import ../commands
import ../main { with_server }
import ../protocol { Verb }
import ./clients { accept, count_a_round, open_box, receive, send, sign_in, without_times }

with scenarios

// Tries every verb as an observer, with each kind of argument.
fn pry() -> Text {
  var lines = List<Text>()
  for verb in Verb.all {
    if verb is :quit | :watch { continue }
    for argument in ["", "1", "1 1", "b1", "b2", "ann"] { lines.push("{verb.name} {argument}") }
  }

  send("observer", lines.join("\n"))
}

// Returns all that observers are sent up to the count, and then the first sheet. The first of the
// four rankings is in a batch that's voided.
fn seen_by_observers(rankings: [Str]) -> (Text, Text) {
  var seen = "", first_sheet = ""
  with_server(() => {
    seen.add(send("watcher", "WATCH 1"))
    open_box()
    papers = rankings.map(ranking => "PAPER {ranking}")
    for (name, lines) in [
      ("carl", "BATCH b1 2\n{papers[0]}\nDOUBT: torn\nEND b1"),
      ("cora", "BATCH b2 4\n{papers[1]}\nDOUBT: a tick\n{papers[2]}\n{papers[3]}"),
      ("cora", "END b2"),
      ("olga", "REJECT b1/2: torn\nVOID b1: a copy\nACCEPT b2/2 bob: clear"),
      ("olga", "SEAL 4"),
    ] {
      accept(name, [lines])
      seen.add(pry() + receive("watcher"))
    }

    accept("olga", ["COUNT"])
    first_sheet = send("observer", "SHEET")
  })

  (without_times(seen), first_sheet)
}

test "until the count, observers are sent the same whatever the ordinary papers say" {
  (seen, first_sheet) = seen_by_observers(["ann", "ann", "ann", "ann"])
  expect seen.contains("b2/2 a tick") and seen.contains("olga sealed the box: 4 papers, 4 valid")

  others = each(["cy bob ann", "bob", "cy ann", "ann cy bob"], ["bob", "cy bob", "cy", "cy ann"])
  (seen_there, first_sheet_there) = seen_by_observers(others)
  expect seen_there == seen
  expect first_sheet_there != first_sheet
}

// Returns all that two checkers and a watcher are sent up to the count, and then the first sheet.
fn seen_by_checkers(ranking: Str) -> (Text, Text) {
  var seen = "", first_sheet = ""
  with_server(() => {
    seen.add(send("watcher", "WATCH 1"))
    open_box()
    sign_in("cleo")
    for label in ["b1", "b2"] { accept("carl", commands.batch(label, [ranking])) }

    for (name, lines, ending) in [
      ("cora", "CHECK b1\nPAPER bob\nEND b1", "1 paper, 1 differing, 0 newly doubtful"),
      ("cleo", "CHECK b2\nPAPER cy", "OK paper 1 of 1: cy"),
      ("olga", "SEAL 2", "ERR phase: settle every paper in DIFFERENCES first"),
      ("olga", "SETTLE b1/1 first: as keyed\nSEAL 2", "2 papers, 2 valid, 0 rejected"),
      ("cleo", "END b2", "ERR phase: the box is sealed"),
    ] {
      reply = send(name, lines)
      expect reply.ends_with(ending)
      seen.add(reply + receive("watcher") + pry())
      for clerk in ["cora", "cleo"] {
        seen.add(send(clerk, "STATUS\nBATCHES\nDOUBTS\nDIFFERENCES\nRECORD\nSHOW b1\nSHOW b2"))
      }
    }

    expect send("observer", "STATUS").contains("Batches checked: 1 of 2, optional\n")
    first_sheet = count_a_round()
  })

  (without_times(seen), first_sheet)
}

test "until the count, checkers and observers are sent the same whatever the first clerk keyed" {
  (seen, first_sheet) = seen_by_checkers("ann")
  expect first_sheet.contains("Ann 0.00000 +2.00000 2.00000 elected")

  (seen_there, first_sheet_there) = seen_by_checkers("cy bob")
  expect seen_there == seen
  expect first_sheet_there.contains("Cy 0.00000 +2.00000 2.00000 elected")
}
