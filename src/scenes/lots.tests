// Lots that race each other, come late, or meet a failure.
import tasks
import server/scenarios
import ../main { with_server }
import ./clients { accept, count_first_round, count_to_a_tie, open_box, send }

with scenarios

test "of two lots that are entered at once, only one stands" {
  with_server(() => {
    count_to_a_tie()
    accept("laptop", ["LOGIN officer olga-0123456789abcdef"])
    (for_bob, for_cy) = simulate(
      only: [],
      () => tasks.all(
        () => send("olga", "LOT bob: a coin"),
        () => send("laptop", "LOT cy: a coin"),
      ),
    )
    expect for_bob.starts_with("ERR") != for_cy.starts_with("ERR")
    winner = if for_bob.starts_with("ERR") { "Bob" } else { "Cy" }
    expect send("observer", "STATUS")
      .contains("counted: 2\n  The count is complete. Elected: {winner}.")
  })
}

test "a second lot for a tie of three doesn't settle the tie between the other two" {
  with_server(() => {
    open_box(["Ann", "Bob", "Cy", "Di"])
    count_first_round(["ann", "ann", "ann", "bob", "bob", "cy di", "cy di", "di cy", "di cy"])
    accept("laptop", ["LOGIN officer olga-0123456789abcdef"])
    expect send("laptop", "STATUS").contains("from: bob, cy, di.")

    expect send("olga", "LOT bob: a hat").contains("from: cy, di.")
    expect send("laptop", "LOT cy: a hat").starts_with("ERR")
    expect send("observer", "STATUS").contains("counted: 2\n  STOPPED for lots.")
  })
}

test "whatever fails, a tie waits for its lot, and a confirmed lot can't be drawn again" {
  with_server(() => {
    count_to_a_tie()
    first_sheet = send("early", "SHEET 1").cut_text("OK").0
    reply = simulate(() => send("olga", "LOT bob: a coin"))

    accept("laptop", ["LOGIN officer olga-0123456789abcdef"])
    was_saved =
      send("observer", "RECORD").contains("olga drew bob by lot (a coin), and counted round 2")
    expect was_saved or not reply.contains("OK drew")
    expect send("laptop", "COUNT").starts_with(if was_saved { "ERR phase" } else { "ERR tie" })
    expect send("laptop", "LOT cy: another coin").starts_with("ERR") == was_saved
    expect send("observer", "SHEET")
      .contains(if was_saved { "Elected: Cy." } else { "Elected: Bob." })
    expect send("observer", "SHEET 1").starts_with(first_sheet)
  })
}
