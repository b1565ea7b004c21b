import ./console

test "the setup can be corrected until the box is opened" {
  var desk = console.after(["CANDIDATE bob: Bob Díaz", "CANDIDATE ann: Ann", "CANDIDATE x: Oops"])
  expect desk.send("OPEN") == "ERR missing: give the seats and the title with ELECTION"
  desk.accept(["ELECTION 3: Executive", "STRIKE x"])
  expect desk.send("STRIKE x") == "ERR missing: there's no candidate x"
  expect desk.send("OPEN") == "ERR missing: there are fewer candidates than seats"
  desk.accept(["ELECTION 2: Executive: 2027", "OPEN"])

  for line in ["ELECTION 1: Chair", "CANDIDATE cy: Cy", "STRIKE ann", "OPEN"] {
    expect desk.send(line) == "ERR phase: the box is open"
  }

  expect desk.send("STATUS")
    .starts_with("  Executive: 2027, 2 seats\n  ann  Ann\n  bob  Bob Díaz\n")
}

test "a malformed order is refused" {
  line = each(
    "ELECTION 0: Chair",
    "ELECTION -1: Chair",
    "ELECTION 99999999999999999999: Chair",
    "ELECTION 1",
    "ELECTION 1: ",
    "CANDIDATE ann",
    "CANDIDATE a_n: Ann",
    "CANDIDATE seventeen-letters: Ann",
    "CANDIDATE ann: Ann\rOK",
    "OPEN now",
  )
  var desk = console.after([])
  expect desk.send(line).starts_with("ERR usage: ")
}

test "there's room for 100 candidates and as many seats" {
  var desk = console.after(["ELECTION 100: Congress"])
  for number in 1..=100 { desk.accept(["CANDIDATE c{number}: Delegate"]) }
  expect desk.send("CANDIDATE late: Late") == "ERR full: there can be at most 100 candidates"
  expect desk.send("ELECTION 101: Congress") == "ERR full: there can be at most 100 seats"
  desk.accept(["OPEN"])
}
