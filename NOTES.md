# Notes

## Rules that must always hold
1. **No vote is made or mislaid.** On every sheet, the candidates' totals, the exhausted votes and the rounding losses add up to the valid vote exactly. So do the printed figures in each column of the result sheet.
2. **Each paper that a clerk was told is saved is counted once,** unless the officer voids its batch or rejects it. If it's doubtful, or its two rankings differ, it's counted or dropped only as the officer last decided. Any other counts as it was keyed, and can't be rejected. A paper only ever moves to its next preference who is still in the running.
3. **No keying is edited once it's saved.** A batch or a check is recorded under the clerk who keyed it. A voided batch is kept as it was, with any check, and its label can't be used again.
4. **The seal is final.** The box isn't sealed while a doubtful paper or a difference waits, or while checks are required and a batch in it has none. Once it's sealed, no paper, check, ruling, decision or candidate is added, changed or removed.
5. **The count fills exactly the seats there are.** Whoever reaches the quota is elected and stays elected, and only a candidate with the fewest votes is excluded.
6. **A tie that earlier rounds can't resolve stops the count** until the officer enters the result of a drawing of lots. The server never picks for them, and a lot for one tie never settles another.
7. **What observers have been shown stays as it was,** even after a crash. No sheet, and no line of the record, ever changes. Sheets come only after the seal, and each follows on from the last.
8. **The result sheet agrees with the count.** It names the same winners, and shows every round and every drawing of lots. It never shows a candidate with more votes than they had, so nobody seems to have reached a quota that they missed. It's refused until the count is complete, and is then the same for everyone, every time. Asking for it changes nothing.
9. **Only clerks enter and check papers,** and only the officer rules, settles, seals, counts and enters lots.
10. **A keying is secret from all but its clerk and the officer.** Before the count, observers are shown no totals and nothing of an ordinary paper's ranking, in either keying. After that, they see only what the sheets and their working show. No clerk can read back another's batch or check. So a check is blind: it's another clerk's work, and nothing that they're sent before it's saved depends on the first keying's rankings. Once it's saved, observers and clerks may learn which papers differed or are newly doubtful, and what the officer decided, but nothing more of anyone else's keying.
11. **A ruling reads as the officer made it,** whatever a clerk's note says. The ruling comes first, and the note last.
12. **A figure on a sheet stands under its own heading,** whatever script the names are in.
13. **Observers never keep the staff out.** Their open connections, and what they ask on them, don't stop the officer or a clerk from signing in and being answered. Nobody who has signed in is dropped to make room.

## Other rules
These are the ones that neither SPEC.md nor README.md gives.

### Counting
- The method is weighted inclusive Gregory, as in Scottish councils. The quota is the valid papers divided by one more than the seats, rounded down, plus one. All of a winner's papers share the surplus, and each one's new value is cut to five decimal places.
- A paper with nobody left in the running takes its share of a surplus to the exhausted votes.
- If the latest round in which three or more tied candidates differed separates only some of them, the rounds before it are tried on those who are left. Equal surpluses are a tie too.
- Lots are drawn even when they can't matter, as between two candidates who have no votes. A lot can't be changed.
- When no more candidates remain than seats, they're elected without the quota, so an uncontested election ends in round 1. The round that fills the last seat still completes its transfer, and later surpluses stay where they are.
- If two `COUNT`s overlap, one may get `ERR busy`.

### The box
- The box can't be opened with fewer candidates than seats, or sealed with no valid paper.
- A ranking that repeats a candidate or names an unknown one is refused as a keying slip. If the paper really says that, or has no clear first choice, the clerk keys it as doubtful. Nothing is invalid until the officer rejects it.
- The officer may change a ruling until the seal, and the record keeps both.
- Once a batch is voided, the rulings and decisions on its papers are only in the record.
- `CHECKS` may be sent again until `OPEN`, and the latest stands.
- A check doesn't reserve its batch or hold up the seal until it's saved. Once it can't be saved, its `END` says why even if the number of papers is wrong too, and it stays on the connection until `CANCEL`.
- A difference that's accepted or rejected counts as settled in `STATUS`, and not as a doubtful paper.

### Lines and replies
- Verbs, their fixed words, codes and labels ignore case. A code or a label is 1 to 16 letters, digits or hyphens. Text after a colon is 1 to 200 bytes with no control characters, and can't be blank.
- A line may end in a line feed, or in a carriage return and a line feed. A blank line gets no reply.
- Lists come 200 lines at a time. A round's sheet leaves its working to `WORKING` if there are more than 24 bundles.
- `RECORD` and `WATCH` take a line that doesn't exist yet. Such a watcher's news begins with that line.
- A right-to-left title gets the same invisible marks as a name. So do the title and the last line of `STATUS`, and a clerk's name in `BATCHES`. A name that ends a table's row has none, and nor do the record and the `OK` lines that repeat it.
- The Arabic comma, and the full-width and ideographic ones, count as commas in a list of names.

### Connections
- An unfinished batch or check is lost when its connection ends, as it does after an hour of silence, between lines or in the middle of one. Until it's ended or cancelled, any well-formed `LOGIN` on that connection gets `ERR phase`, whatever its token, and changes nothing.
- A watcher may stay silent for as long as they like.
- A wrong token or a line over 4,096 bytes closes the connection. For someone who hasn't signed in, so does an unknown command, a line that isn't UTF-8, or one that takes them over five minutes to send.
- When the server is full, connections that are closing make room first, then the oldest that have sent no command, then the oldest that aren't watching, and then the latest watcher. The last few arrivals who aren't watching go only after the watchers, since they may be about to sign in.
