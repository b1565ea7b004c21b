test "only a line that signs in or begins to watch goes ahead of the observers" {
  for line in ["LOGIN officer x", " login CLERK a:b", "WATCH", "watch 7"] {
    expect Session().goes_first(line)
  }

  // An observer could send any of these again and again.
  for line in ["RESULT", "LOGIN", "LOGIN clerk", "LOGIN nobody x", "WATCH 0", "WATCH:", ""] {
    expect not Session().goes_first(line)
  }

  watcher = Session { next_news: 1 }
  expect watcher.goes_first("LOGIN officer x") and not watcher.goes_first("WATCH 1")
}
