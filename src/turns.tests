import ./staff

fn waits(session: Session, line: Str) -> Bool { has_to_wait(session, errand_for(session, line)) }

test "only a line that signs in or begins to watch goes ahead of the observers" {
  for line in ["LOGIN officer x", " login CLERK a:b", "WATCH", "watch 7"] {
    expect not waits(Session(), line)
  }

  // An observer could send any of these again and again.
  for line in ["RESULT", "LOGIN", "LOGIN clerk", "LOGIN nobody x", "WATCH 0", "WATCH:", ""] {
    expect waits(Session(), line)
  }

  watcher = session.watching()
  expect not waits(watcher, "LOGIN officer x") and waits(watcher, "WATCH 1")
  expect has_to_wait(watcher, :news)
}

test "staff never wait for a turn" {
  member = session.signed_in(staff.user("someone", each(:officer, :clerk)))
  expect not waits(member, each("RESULT", "WATCH", "HELLO", ""))
  expect not has_to_wait(member, :news)
}
