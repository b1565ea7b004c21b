fn ready(task: Task, candidate: Size, grounds: Grounds) -> Next {
  :ready(Choice { task, candidate, grounds })
}

test "the latest totals decide when they can, among just the candidates given" {
  expect choose(:exclusion, [0, 1, 2], [[1, 5, 3, 0], [7, 5, 6, 0]])
    == ready(:exclusion, 1, :outright)
  expect choose(:surplus, [1, 2], [[1, 5, 3, 0], [7, 5, 6, 0]]) == ready(:surplus, 2, :outright)
}

test "the most recent round that differs breaks a tie, and not the first" {
  rounds: List<Totals> = [[1, 2], [4, 3], [5, 5], [6, 6]]
  expect choose(:exclusion, [0, 1], rounds) == ready(:exclusion, 1, :earlier_round(2, [0, 1]))
  expect choose(:surplus, [0, 1], rounds) == ready(:surplus, 0, :earlier_round(2, [0, 1]))
}

test "a round that separates only some of the tied narrows the tie" {
  expect choose(:exclusion, [0, 1, 2], [[3, 2, 1], [3, 3, 4], [5, 5, 5]])
    == ready(:exclusion, 1, :earlier_round(1, [0, 1, 2]))
  expect choose(:exclusion, [0, 1, 2], [[2, 2, 1], [3, 3, 4], [5, 5, 5]])
    == :tied(:exclusion, [0, 1])
}

test "a tie in the first round needs lots, even at no votes" {
  expect choose(:exclusion, [0, 1, 2], [[0, 9, 0]]) == :tied(:exclusion, [0, 2])
}
