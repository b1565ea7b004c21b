# Notes

## Counting rules
SPEC.md is silent on these, and the owner has settled them as they stand.

- **The method** is weighted inclusive Gregory, as in Scottish councils. The quota is the valid papers divided by one more than the seats, rounded down, plus one. All of a winner's papers share the surplus, and each one's new value is cut to five decimal places. The largest surplus goes first, every surplus goes before any exclusion, and candidates are excluded one at a time.
- **A tie is broken by the most recent round** in which the tied candidates differed. If it separates only some of three or more, the rounds before it are tried on those who are left, and lots are drawn among those who were level in every round.
- **Lots are drawn even when they can't matter,** as between two candidates who have no votes.
- **A paper with a repeated preference,** or with no clear first choice, is left to the officer's ruling.
- **What the result sheet cuts off** a column's figures is added to its `Rounding loss`, so that it still adds up.

## Rules that must always hold
1. No vote is made or mislaid. On every sheet, the candidates' totals, the exhausted votes and the rounding losses add up to the valid vote exactly. So do the printed figures in each column of the result sheet.
2. Once the box is sealed, no paper, check, ruling, decision or candidate is added, changed or removed.
3. A tie that earlier rounds can't resolve stops the count until the officer enters the result of a drawing of lots. The server never picks for them, and a lot for one tie never settles another. Sheets come only after the seal, and each follows on from the last.
4. The count fills exactly the seats there are. Whoever reaches the quota is elected and stays elected, and only a candidate with the fewest votes is excluded.
5. Each paper that a clerk was told is saved is counted once, as it was keyed, ruled or settled, unless the officer voids its batch or rejects it. It only ever moves to its next preference who is still in the running. No doubtful paper is counted or dropped without a ruling.
6. Only clerks enter and check papers, and only the officer rules, settles, seals, counts and enters lots.
7. What observers have been shown stays as it was, even after a crash: no sheet, and no line of the record, ever changes.
8. A voided batch is kept as it was, with any check, and its label can't be used again.
9. Before the count, observers are shown no totals and nothing of an ordinary paper's ranking, in either keying. After that, they see only what the sheets and their working show. From a check, observers and clerks may learn which papers differed or are newly doubtful, and what the officer decided, but nothing more of anyone else's keying.
10. A batch or a check is recorded under the clerk who keyed it, and no other clerk can read it back.
11. A ruling reads as the officer made it, whatever a clerk's note says: the ruling comes first, and the note last.
12. Observers' open connections, and what they ask on them, never keep the officer or a clerk from signing in and being answered, and nobody who has signed in is dropped to make room.
13. A paper whose two rankings differ is counted or dropped only as the officer last decided. One whose two rankings agree counts once, as keyed, unless its batch is voided.
14. A check is blind. It's another clerk's work, and nothing that they're sent before it's saved depends on the first keying's rankings.
15. Neither keying is ever edited once it's saved.
16. The box isn't sealed while a difference waits, or while checks are required and a batch in it has none.
17. The result sheet names the same winners as the count, and shows every round and every drawing of lots. It never shows a candidate with more votes than they had, so nobody seems to have reached a quota that they missed.
18. `RESULT` is refused until the count is complete. It changes nothing, and gives the same answer to everyone, every time.
19. A figure on a sheet stands under its own heading, whatever script the names are in.

## Other rules
- When no more candidates remain than seats, they're elected without the quota. An uncontested election ends in round 1. The round that fills the last seat still completes its transfer, and later surpluses stay where they are.
- A surplus passes only to candidates who are still in the running. A paper with none left takes its share of the surplus to the exhausted votes.
- The box can't be opened with fewer candidates than seats, or sealed with no valid paper. Nobody can withdraw once it's open.
- A ranking that repeats a candidate or names an unknown one is refused as a keying slip. If the paper really says that, the clerk keys it as doubtful. Nothing is invalid until the officer rejects it.
- The officer may change a ruling until the seal, and the record keeps both. A lot can't be changed.
- A voided batch can still be read back. The rulings and decisions on its papers are then only in the record.
- An unfinished batch or check is lost when its connection ends, as it does after an hour of silence, between lines or in the middle of one. Until it's ended or cancelled, any well-formed `LOGIN` on that connection gets `ERR phase`, whatever its token, and changes nothing.
- `CHECKS` may be sent again until `OPEN`, and the latest stands.
- A check doesn't reserve its batch or hold up the seal until it's saved. Once it can't be saved, its `END` says why even if the number of papers is wrong too, and it stays on the connection until `CANCEL`.
- What a checker keys for a paper that was first keyed as doubtful is saved, but shown to nobody.
- A difference that's accepted or rejected counts as settled in `STATUS`, and not as a doubtful paper.
- Observers don't sign in. They see doubtful papers' notes and rulings. A sheet's working shows where each bundle of papers went, even a bundle of one, since they have to be able to check it.
- The officer and the clerks can't share a name or a token. If OFFICERS lists deputies, each has all of the officer's powers.
- Verbs, their fixed words, codes and labels ignore case. A code or a label is 1 to 16 letters, digits or hyphens, and text after a colon is 1 to 200 bytes with no control characters, and can't be blank. The officer answers for a name that matches a row's heading, such as "Exhausted". Candidates are listed in the order of their codes.
- A right-to-left title gets the same invisible marks as a name. So do the title and the last line of `STATUS`, and a clerk's name in `BATCHES`. The record, and the `OK` lines that repeat it, never do.
- The Arabic comma, and the full-width and ideographic ones, count as commas in a list of names. A semicolon in a name changes nothing.
- Lists come 200 lines at a time, but the result sheet comes whole. A round's sheet leaves its working to `WORKING` if there are more than 24 bundles.
- A wrong token or a line over 4,096 bytes closes the connection. So does an unknown command from someone who hasn't signed in, or a line that takes them over five minutes to send.
- When the server is full, a newcomer replaces an observer. Connections that are closing go first, then the oldest that have sent no command, then the oldest that aren't watching, and then the latest watcher. The last few arrivals who aren't watching go only after the watchers, since they may be about to sign in.
- Every `COUNT` counts one more round, even if it's sent again after a lost reply. If two overlap, one may get `ERR busy`.
