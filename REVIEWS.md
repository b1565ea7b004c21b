# Reviews

## 2027-01-07: independent review

Tried on the built server: 600 random elections against a separate count, with every printed total and tie compared. Two deputies at once, repeated commands, the largest numbers, odd names, lines cut short, and watchers who half type or half close. A million papers that all follow one slate, 30,000 batches and 60,000 rulings. Full connection slots, too little memory, kills, a second server on the same folder, and a data folder that's deleted or cut short. I found no fault in the arithmetic.

### Bugs, both now fixed

1. **A lot that was drawn for one tie settles the next.** For one seat, key `ann` three times, and `bob`, `cy di` and `di cy` twice each. Round 1 stops for lots among bob, cy and di. The officer sends `LOT bob: a hat`, and 5 ms later a deputy sends `LOT cy: a hat` for the same tie. An officer who tries to correct a mistyped lot sends the same two lines.
   - Right: one lot stands, and the count stops for a drawing between cy and di, which decides the seat. SPEC.md says that a tie stops the count until its result is entered, and NOTES.md that a lot can't be changed.
   - Seen: both got `OK`. Cy was excluded in round 3 by a drawing that was never held, and Di was elected.
2. **Spacing and invisible characters get round the rules on text.** Send `CANDIDATE a: Ann Okafor`, and then that name under another code, with a no-break space, two spaces or a zero-width space, as happens when a name is pasted.
   - Right: `ERR exists`, since NOTES.md says that two candidates can't have the same name.
   - Seen: all were added. The sheets, which show only names, had rows that couldn't be told apart. A name or a reason that's only such a character was taken too, and printed as a blank, though an ordinary space is refused.

### Left to the owner, and now settled

These four were then fixed, and README.md says what holds today.

- **Observers could take every connection.** With 1,024 open files, 703 watchers left the officer with `ERR busy`.
- **A clerk's note could read like another ruling,** by closing the brackets that it was in.
- **Any clerk could `SHOW` any batch,** and so add up the result before the seal.
- **A batch was recorded under the clerk who ended it,** even if another had keyed it on that connection.

The rest stand as built, and so do the counting rules in NOTES.md, and that a voided batch's rulings survive only in the record.

- **A sheet can show part of one ranking.** If a candidate with one vote is excluded, the totals and the working show that voter's next preference. Observers have to be able to check even a bundle of one.
- **A repeated `COUNT` counts another round.** That can't change the result, or pass a tie, but it takes away the pause between two sheets.
- **Names that only look alike are taken as different,** such as "Ann" with a Latin and a Cyrillic A. A candidate can also be called "Exhausted". The officer answers for both.
- **A data file that has lost its end looks like a crash.** The server starts from an earlier point, with just a line in its log. Cutting 400 bytes undid a count and its lot, and 800 undid the seal. README.md gives this limit, and the next two.
- **Late rounds are slow at the largest size,** because each recounts from the start. With a million papers that nearly all follow one slate of 100, the slowest round took 3 s for 50 seats. For 99 seats it took 7 s, and the count 5 minutes. Observers were answered throughout.
- **A box can fit in memory when its count doesn't.** With 256 MB, the largest box was sealed, and then `COUNT` dropped the connection with no reply. Nothing was lost, and it counted after a restart with more.

## 2027-01-07: second review, after checks and the result sheet

Tried on the built server: 1,000 random elections with checks, changed decisions, voids, lots and kills, against a separate count, with every total on the sheets and the result sheet compared. Two checks racing a `VOID`, a check racing the seal, and two `COUNT`s at once. Thirty kills while four clerks keyed, a data file that can't grow, too little memory, a folder reached through a link, and a stop in mid-round. Names in several scripts, the largest numbers, two elections of a million papers and 99 rounds, and crowds of up to 14,000 observers. I found no wrong total or winner, and nothing saved was lost.

### Bugs, both now fixed

Both are small, and neither touches the count.

1. **With the limit on open files raised, observers who ask for `RESULT` hold staff up for over ten seconds.** Start the server with 20,000 open files. For one seat, add 100 candidates named "Candidate Name 0" and so on, key one paper for each, and count all 100 rounds by lot. Open 14,000 connections, wait 2 s, and send one `RESULT` on each. Then connect as the officer, and send a right `LOGIN` 50 ms later, as it could arrive through the tunnel that README.md advises.
   - Right: signed in within ten seconds. README.md promises that "however many connections observers hold", and suggests raising the limit.
   - Seen: 15 to 20 s, and 30 s with names and accounts of lots that are about 200 bytes long. A gap of 15 ms did it once. With no gap the officer was in at once, but their next command took 17 s. With 30 candidates the wait was under 2 s, and with 1,024 open files under 1 s. It can only happen once the count is complete.
2. **Some names that differ only in case or spacing are both taken.** Send `CANDIDATE a: Ayşe Yıldız` and `CANDIDATE b: AYŞE YILDIZ`, which is that name in capitals. Or send `CANDIDATE c: Ann McKay` and `CANDIDATE d: Ann Mc Kay`.
   - Right: `ERR exists` for the second of each pair, as `ANN MCKAY` gets. NOTES.md says that two candidates can't have names that differ only in case or spacing.
   - Seen: all four were added, so one person can stand twice. Their rows can be told apart.

### Left to the owner, and now settled

These stand as built.

- **The result sheet's `Rounding loss` isn't the round's.** The owner has since settled this as built. For two seats, key `a b`, `a c`, six `a d`, four `b`, four `c` and two `d`. `SHEET 2` shows a loss of 0.00000, and `RESULT` shows 0.01. With 100 candidates I saw 0.59626 and 0.97. Nothing on the noticeboard sheet says why, so a member who compares the two could think that one is wrong.
- **A check can't catch a slip on a paper that was first keyed as doubtful.** The first clerk keys `DOUBT: 1 beside A or B`, the officer accepts it as `a`, and the checker keys a plain `b`. The check reports nothing for that paper, and even the officer's `SHOW` leaves the `b` out. So a mistyped `ACCEPT` is counted, even when checks are required.
- **A paper that both clerks ranked alike can't be rejected,** even if the officer then finds that the voter signed it. `REJECT` gets `ERR missing`, so the whole batch has to be voided and keyed again.
- **`DOUBTS` and `DIFFERENCES` have no second page.** They list the first 200, so an observer can't read a later paper's note until earlier ones are ruled on. The officer can use `SHOW`.
- **A clerk isn't told when memory is the trouble.** With 100 MB, `END` got only `ERR down: that wasn't saved` after 531,000 papers that ranked all 100 candidates. The officer could still rule and void, and nothing saved was lost.

The gaps that the first review left as built still stand. The slowest round, with a million checked papers that follow one slate for 99 seats, took 7.9 s.

## 2027-01-07: third review, where the second didn't look

Tried on the built server: 500 random elections against a separate count, comparing the working, the reason given for each choice, the declarations and a watcher's news. Four staff sending random commands at once in 120 elections, with syncs that fail or lag, and then a kill. Changed bytes and missing files in the data folder, a folder that's moved, replaced or copied while in use, and new data under the build from before checks. A million checked batches of one paper, a million rulings, rounds of up to 11,829 bundles, and a recount slowed to five minutes. Observers who stop reading while memory is short, odd staff lists, and the sheets as they look once they're laid out. I found no wrong total or winner, and no saved change was lost unless I had destroyed it on disk.

The second review's two bugs were still open, as the code hadn't changed since.

### Bug, now fixed

1. **A name in Hebrew or Arabic script puts that candidate's figures under the wrong headings.** Run case 1 of the result sheet's ticket with `CANDIDATE bob: שרה כהן` or `CANDIDATE bob: محمد علي`. Then look at `RESULT` in anything that follows Unicode's rules for right-to-left text, as one would to print it for the noticeboard. I used Pango and FriBidi.
   - Right: Bob's row has 3.00 under `Round 1`, 4.25 under `Round 2` and 6.25 under `Round 3`. The ticket gives each round a column with the totals that it ended on, and the name was accepted.
   - Seen: his row runs backward, while the headings and the rows with Latin names don't. Pango drew it like this, with the name where NAME is:

           Candidate      Round 1  Round 2  Round 3
           Ann               8.00     6.00     6.00  elected in round 1
         elected in round 3  6.25     4.25     3.00     NAME

     So he seems to pass the quota of 6 in round 1 and to win on 3.00, and those columns don't add up. His rows in `SHEET 2` and its working are reversed too. The bytes are in the right order, so a terminal that never reorders text isn't affected.
   - A left-to-right mark after the name gets `ERR usage`. Ending the name in Latin letters, as in `שרה כהן (Sara)`, keeps the row straight, but a name can't be changed after `OPEN`.

### Left to the owner, and now settled

The pause in mid-line and the names with the surname first were then fixed. The rest need no change to the program.

- **Five minutes' pause in the middle of a line loses the unfinished batch.** A clerk keyed 999 papers and then `PAPER b` with no line end, as a client that sends each keystroke would. After 300 s the connection closed, with no message and nothing in the log. NOTES.md mentions only an hour of silence.
- **README.md's way of playing a file stalls on a large one.** With ten preferences a paper, 50,000 papers went in at once. With 100,000, it hung for a minute and was cut off, because that command reads no reply until it has sent everything. Five batches were saved, but the clerk saw the `OK` for only one. `BATCHES` was right.
- **README.md says to keep a backup, but not how.** Of 360 copies made with `cp -a` while a script keyed, one was refused as damaged when it was opened, though `cp` had reported nothing. The rest had every batch that was saved before the copy began.
- **A token with a space in it is taken at startup, but can never sign in.** With `OFFICERS="olga:correct horse battery staple"`, there's no warning, and the right `LOGIN` gets `ERR usage`.
- **A pasted name with an invisible direction mark is refused without saying why.** The officer is told to "write 1 to 200 bytes of plain text", which is what they seem to have done.
- **Names with the surname first run together in the declaration.** Three winners read `Elected: Okafor, Ann, Lee, Martin and Thomas, Grace.` The table above it is clear.
- **The seal's line writes large numbers in two ways,** as in `1,200 papers, 1000 valid, 200 rejected`, and it stays in the record.
