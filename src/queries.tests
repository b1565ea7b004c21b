import ./console

test "long lists come 200 lines at a time" {
  var desk = console.opened(1)
  for number in 100..=300 {
    desk.accept(["BATCH b{number} 1", "DOUBT: blank", "END b{number}"])
    desk.state.add_to_record(Event { at: Moment.epoch(), by: "carl", what: "entered b{number}" })
  }

  expect desk.send("DOUBTS").ends_with("b299/1 blank\nOK 200 shown of 201 waiting")
  expect desk.send("BATCHES").ends_with("b299        1  carl\nOK for more, write BATCHES b300")
  expect desk.send("BATCHES b300")
    .ends_with("Clerk\n  b300        1  carl\nOK 201 batches in the box")
  expect desk.send("RECORD").ends_with("entered b299\nOK for more, write RECORD 201")
  expect desk.send("RECORD 201")
    == "  #201 1970-01-01T00:00:00.000Z carl entered b300\nOK end of the record"
}
