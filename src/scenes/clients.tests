// What the staff and the observers do in a scene. Each connection goes by a name.
import time
import server/scenarios { write_bytes }
import ../commands

// Sends a line on the named connection, which stays open. Returns the reply, which is empty if
// there wasn't one.
pub fn send(connection: Str, line: Str) -> Text {
  write_bytes(connection, "{line}\n", 10s).bytes().utf8_lossy().trim_end()
}

// Returns what has arrived on the connection.
pub fn receive(connection: Str) -> Text { write_bytes(connection, "", 1s).bytes().utf8_lossy() }

// Signs in on a connection that has the user's name.
pub fn sign_in(name: Str) {
  role = if name == "olga" { "officer" } else { "clerk" }
  expect send(name, "LOGIN {role} {name}-0123456789abcdef") == "OK signed in as {role} {name}"
}

// Sends the lines together, and expects an OK for each. An item may hold several.
pub fn accept(connection: Str, lines: [Text]) {
  sent = lines.join("\n")
  replies = send(connection, sent).lines().filter(line => not line.starts_with("  "))
  expect replies.size == sent.split('\n').count() and replies.all(reply => reply.starts_with("OK"))
}

pub fn expect_replies(exchanges: [(Str, Str, Str)]) {
  for (name, line, reply) in exchanges { expect send(name, line) == reply }
}

// Signs in the officer and both clerks, and opens an election for one seat.
pub fn open_box(candidates: [Str] = ["Ann", "Bob", "Cy"]) {
  for name in ["olga", "carl", "cora"] { sign_in(name) }
  accept("olga", commands.setup(1, "Chair", commands.named(candidates)) + ["OPEN"])
}

pub fn count_first_round(rankings: [Str]) {
  accept("carl", commands.batch("b1", rankings))
  accept("olga", ["SEAL {rankings.size}", "COUNT"])
}

// Counts the first round of an election in which Bob and Cy are level, and whoever stays wins.
pub fn count_to_a_tie() {
  open_box()
  count_first_round(["ann", "ann", "ann", "bob cy", "bob cy", "cy bob", "cy bob"])
}

// Counts a round, and returns its sheet with one space between the words.
pub fn count_a_round() -> Text { send("olga", "COUNT").words().list().join(" ") }

// The simulated network's delays differ from one run to the next, whatever is sent.
pub fn without_times(text: Str) -> Text {
  text.split(' ').map(word => if time.parse(word) is none { word } else { "TIME" }).join(" ")
}
