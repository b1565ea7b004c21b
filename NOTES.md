# Notes

## Open questions
SPEC.md is silent on these, and each answer can change who wins. The owner should hold them against the union's rule book.

- **Which single transferable vote?** We use the weighted inclusive Gregory method, as Scottish councils do. The quota is the valid papers divided by one more than the seats, rounded down, plus one. All of a winner's papers share the surplus, and each one's new value is cut to five decimal places. The largest surplus goes first, every surplus goes before any exclusion, and candidates are excluded one at a time.
- **Which earlier round breaks a tie?** The most recent one in which the tied candidates differed. (Some rule books use the earliest.) If it separates only some of three or more, the rounds before it are tried on those who are left, and lots are drawn among those who were level in every round.
- **Are lots needed when they can't matter,** as between two candidates who have no votes? Yes: SPEC.md makes no exception.

## Rules that must always hold
1. No vote is made or mislaid. On every sheet, the candidates' totals, the exhausted votes and the rounding losses add up to the valid vote exactly.
2. Once the box is sealed, no paper, ruling or candidate is added, changed or removed.
3. A tie that earlier rounds can't resolve stops the count until the officer enters the result of a drawing of lots. The server never picks for them.
4. The count fills exactly the seats there are. Whoever reaches the quota is elected and stays elected, and only a candidate with the fewest votes is excluded.
5. Each paper that a clerk was told is saved is counted once, unless the officer voids its batch or rejects it. No doubtful paper is counted or dropped without a ruling.
6. Only clerks enter papers, and only the officer rules, seals, counts and enters lots.
7. What observers have been shown stays as it was, even after a crash: no sheet, and no line of the record, ever changes.
