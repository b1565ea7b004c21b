# Reviews

## 2027-01-07: independent review

Tried on the built server: 600 random elections against a separate count, with every printed total and tie compared. Two deputies at once, repeated commands, the largest numbers, odd names, lines cut short, and watchers who half type or half close. A million papers that all follow one slate, 30,000 batches and 60,000 rulings. Full connection slots, too little memory, kills, a second server on the same folder, and a data folder that's deleted or cut short. I found no fault in the arithmetic.

### Bugs, both now fixed

1. **A lot that was drawn for one tie settles the next.** For one seat, key `ann` three times, and `bob`, `cy di` and `di cy` twice each. Round 1 stops for lots among bob, cy and di. The officer sends `LOT bob: a hat`, and 5 ms later a deputy sends `LOT cy: a hat` for the same tie. An officer who tries to correct a mistyped lot sends the same two lines.
   - Right: one lot stands, and the count stops for a drawing between cy and di, which decides the seat. SPEC.md says that a tie stops the count until its result is entered, and NOTES.md that a lot can't be changed.
   - Seen: both got `OK`. Cy was excluded in round 3 by a drawing that was never held, and Di was elected.
2. **Spacing and invisible characters get round the rules on text.** Send `CANDIDATE a: Ann Okafor`, and then that name under another code, with a no-break space, two spaces or a zero-width space, as happens when a name is pasted.
   - Right: `ERR exists`, since NOTES.md says that two candidates can't have the same name.
   - Seen: all were added. The sheets, which show only names, had rows that couldn't be told apart. A name or a reason that's only such a character was taken too, and printed as a blank, though an ordinary space is refused.

### Left to the owner, and now settled

These four were then fixed, and README.md says what holds today.

- **Observers could take every connection.** With 1,024 open files, 703 watchers left the officer with `ERR busy`.
- **A clerk's note could read like another ruling,** by closing the brackets that it was in.
- **Any clerk could `SHOW` any batch,** and so add up the result before the seal.
- **A batch was recorded under the clerk who ended it,** even if another had keyed it on that connection.

The rest stand as built, and so do the counting rules in NOTES.md, and that a voided batch's rulings survive only in the record.

- **A sheet can show part of one ranking.** If a candidate with one vote is excluded, the totals and the working show that voter's next preference. Observers have to be able to check even a bundle of one.
- **A repeated `COUNT` counts another round.** That can't change the result, or pass a tie, but it takes away the pause between two sheets.
- **Names that only look alike are taken as different,** such as "Ann" with a Latin and a Cyrillic A. A candidate can also be called "Exhausted". The officer answers for both.
- **A data file that has lost its end looks like a crash.** The server starts from an earlier point, with just a line in its log. Cutting 400 bytes undid a count and its lot, and 800 undid the seal. README.md gives this limit, and the next two.
- **Late rounds are slow at the largest size,** because each recounts from the start. With a million papers that nearly all follow one slate of 100, the slowest round took 3 s for 50 seats. For 99 seats it took 7 s, and the count 5 minutes. Observers were answered throughout.
- **A box can fit in memory when its count doesn't.** With 256 MB, the largest box was sealed, and then `COUNT` dropped the connection with no reply. Nothing was lost, and it counted after a restart with more.
