# Union ballot count console

This server takes one union election from the ballot papers to the declaration, in a way that observers can follow and check by hand. It counts by single transferable vote, for one seat or several. Everyone talks to it in lines of text over TCP, in one of three roles:

- **Clerks** key batches of anonymous ranked papers, and can check each other's batches by keying them again.
- **The officer** sets the election up, rules on doubtful papers, settles any differences between two keyings, seals the box and calls for each round of the count.
- **Observers** don't sign in. They can read each round's sheet, the result, and a record of who did what and when.

**Hold the counting rules on this page and in NOTES.md against your rule book before a real election.**

## Trying it

Build the server, and start it with one officer and one clerk:

    stet build
    OFFICERS=olga:demo-officer-token CLERKS=carl:demo-clerk-token tmp/main --listen 127.0.0.1:7400 --data demo

The file example.txt has the commands for a small election, from start to finish. Play it from another terminal:

    bash -c 'exec 3<>/dev/tcp/127.0.0.1/7400; cat example.txt >&3 & cat <&3'

That reads the replies while it's still sending, so it works for a file of any size. End your own file with `QUIT`, or the command will go on listening. Among the replies is a sheet for each round, and this is the second:

    ROUND 2: surplus of Ann Okafor
    Ann Okafor has the largest surplus.
    Ann Okafor keeps the quota of 5.00000, and passes on 2.00000.
    Each paper's value is multiplied by 2.00000 / 7.00000, and cut to five places.

    Candidate        Before    Change     Total
    Ann Okafor      7.00000  -2.00000   5.00000  elected in round 1
    Bob Díaz        2.00000  +1.14284   3.14284
    Cy Lindqvist    2.00000  +0.28571   2.28571
    Di Mehta        2.00000  +0.28571   2.28571
    Exhausted       0.00000  +0.28571   0.28571
    Rounding loss   0.00000  +0.00003   0.00003
    Valid vote     13.00000            13.00000

    Moved to      Papers  Old value  New value    Votes
    Bob Díaz           4    1.00000    0.28571  1.14284
    Cy Lindqvist       1    1.00000    0.28571  0.28571
    Di Mehta           1    1.00000    0.28571  0.28571
    Exhausted          1    1.00000    0.28571  0.28571

    STOPPED for lots. The officer draws who is excluded, from: cy, di.

The officer enters the drawing of lots, and the count goes on. It ends with this result sheet, for the noticeboard:

    RESULT: Branch Executive, 2 seats
    Papers: 14, 13 valid, 1 rejected. Quota: 5.

    Candidate      Round 1  Round 2  Round 3  Round 4
    Ann Okafor        7.00     5.00     5.00     5.00  elected in round 1
    Bob Díaz          2.00     3.14     3.14     0.00  excluded in round 4
    Cy Lindqvist      2.00     2.28     0.00     0.00  excluded in round 3
    Di Mehta          2.00     2.28     3.28     3.57  elected in round 4
    Exhausted         0.00     0.28     1.57     4.42
    Rounding loss     0.00     0.02     0.01     0.01
    Valid vote       13.00    13.00    13.00    13.00

    Round 3: Cy Lindqvist was drawn by lot: slip drawn from a hat, before both agents
    The count is complete. Elected: Ann Okafor and Di Mehta.

The folder demo now holds that election. To play it again, stop the server with Ctrl-C, remove the folder and start afresh.

## Running an election

### Starting the server

OFFICERS and CLERKS are lists of `name:token`, with commas between. Anyone else who is listed in OFFICERS is a deputy, with all of the officer's powers. An officer and a clerk can't share a name or a token.

Make each real token from 16 random bytes, as `openssl rand -hex 16` does. **A token can't contain a space.** The server would start with one, but nobody could sign in with it. A token may contain a colon.

The connection isn't encrypted, so use a tunnel to reach the server from another machine. The `--data` folder holds one election, and the next needs a new folder. A second server on a folder that's in use exits with code 3, and leaves the first alone.

### From setup to result

Connect with any line client, such as netcat, and sign in with `LOGIN`.

1. The officer gives the seats and the title with `ELECTION`, adds each `CANDIDATE`, and sends `OPEN`. After that, nobody can be added or withdraw.
2. A clerk counts a batch of papers by hand, and begins it with `BATCH`. They key each paper with `PAPER`, or with `DOUBT` if it isn't clear, and save the batch with `END`.
3. Another clerk may `CHECK` the batch by keying it again. The section on checking says more.
4. The officer rules on each paper in `DOUBTS`, settles each one in `DIFFERENCES`, and sends `SEAL` with the number of papers that they expect. No paper can change after that.
5. The officer sends `COUNT` for each round. If earlier rounds can't break a tie, the count stops until the officer draws lots and enters the result with `LOT`.
6. Once the seats are filled, anyone can ask for the `RESULT`.

### Commands

| Who | Command | What it does |
|-|-|-|
| anyone | `HELP`, `QUIT` | List the commands, or leave |
| | `LOGIN officer token`, `LOGIN clerk token` | Sign in |
| | `STATUS`, `BATCHES [label]`, `DOUBTS` | Show where things stand, the batches, and the papers that await a ruling |
| | `SHEET [round]`, `WORKING round [line]` | Show a round's sheet, and every bundle of papers that it moved |
| | `RESULT` | Show the whole count on one sheet, once it's complete |
| | `RECORD [line]`, `WATCH [line]` | Show who did what and when, or follow that and the sheets live |
| officer | `ELECTION seats: title`, `CANDIDATE code: full name`, `STRIKE code`, `CHECKS required`, `CHECKS optional`, `OPEN` | Set up, and open the box |
| clerk | `BATCH label papers` | Begin a batch, giving a hand count of its papers |
| | `CHECK label` | Begin keying another clerk's batch again |
| | `PAPER code code ...`, `DOUBT: what's on it` | Key a ranking, or a doubtful or blank paper |
| | `UNDO`, `CANCEL`, `END label` | Take back a paper, drop the batch or check, or save it if it matches the hand count |
| either | `SHOW label` | Read a batch back. A clerk may read only their own, voided or not, and the officer any |
| officer | `ACCEPT label/n code code ...: reason`, `REJECT label/n: reason` | Rule on a doubtful paper, or on a difference where neither keying is right |
| | `DIFFERENCES` | Show both keyings of each difference that awaits a decision |
| | `SETTLE label/n first: reason`, `SETTLE label/n second: reason` | Say which keying is right |
| | `VOID label: reason` | Take a wrongly keyed batch out of the box |
| | `SEAL papers` | Seal the box, if it holds that many papers, none awaits a ruling or a decision, and no required check is missing |
| | `COUNT` | Count the next round |
| | `LOT code [round]: how it was drawn` | Enter who was drawn, and count that round. They're excluded, or their surplus goes first. If they've been in a drawing before, give the number of the round that's about to be counted |

A reply is any number of indented lines, and then `OK …` or `ERR kind: reason`. A watcher's news comes between replies, in lines that begin with `*`.

A change gets its `OK` once it's on disk. After `ERR down` or a lost connection, see `RECORD` for whether it was saved. Any other `ERR` changes nothing. Look before you repeat a `COUNT`, since each one counts another round.

### Taking a backup

Copy the folder only while the server is stopped. A copy that's made while it runs can be damaged, even though `cp` reports nothing.

1. Have the clerks end their batches and checks, since an unfinished one is lost when the server stops.
2. Stop the server with Ctrl-C or SIGTERM, and wait for it to exit.
3. Copy the whole folder to a name that's new, and then start the server again as before:

       cp -a demo demo-backup

Keep the copy on another disk, and as private as the papers. To restore it, give `--data` a copy of the backup. Whatever was saved after the backup is then gone, so compare `RECORD` with the observers' copies.

The server's log says that it knows of no backup, even after you've taken one in this way. Set `BACKUP_SENT=none` to stop that reminder.

## What's proved

The compiler proves these rules for every input, within the limits that follow them.

### The box
- A batch goes only into an open box, under a new label, and is never edited. It leaves only when the officer voids it, and is then kept just as it was, for good. The batches add up to the box's total.
- A check is saved only while the box is open, by another clerk, and for the whole of a batch that's in it and has no check yet. It's never edited, and is kept with its batch if that's voided.
- An unfinished batch or check has each paper as it was keyed, and a finished one is saved as it's handed in. A ruling or a decision is what the officer last said about that paper.
- Each doubtful paper in the box is either waiting or ruled on, and nothing else is. The box is sealed only when every one has a ruling.
- Each difference in the box is either waiting or settled, and nothing else is. The box is sealed only when every one is settled and, if the officer required checks, every batch in it has one.
- No command changes a paper, a check, a ruling or a decision after the seal. None changes the seats, the candidates or whether checks are required once the box is open, or a saved sheet or line of the record.

### The count
- What's counted is the sealed box's papers less the rejected ones, each once, with the ranking that was keyed or ruled. A paper whose two rankings differ counts as the officer decided, and one whose two rankings agree counts as keyed.
- Each paper begins as a whole vote for its first preference. When its holder's votes move, it goes to its next preference who is still in the running, or is exhausted, at its share of those votes rounded down. No paper counts for someone whom it leaves off, or ranks below a candidate in the running.
- In every round, the candidates' totals, the exhausted votes and the rounding losses add up exactly to the number of valid papers. An exclusion loses nothing to rounding, and a surplus at most 0.00001 for each paper.
- The quota is the smallest whole number of votes that no more candidates can reach than there are seats.
- Whoever reaches the quota is elected and stays elected, and nobody wins without it while a rival is still in the running. No more are elected than there are seats, and the count is complete exactly when the seats are filled. The rounds always come to an end.
- The largest surplus goes first. Candidates are excluded one at a time, and never while a surplus is waiting or a rival in the running has fewer votes.

### Sheets and lots
- A sheet is saved only after the seal, along with a line of the record. It begins with the totals that the last one ended on, and does what that one said was next. None follows the declaration.
- A tie is broken by the latest sheet on which the candidates differed. If there's none, the count stops for lots among all who were level on every sheet. It goes on only with the one of them whom the officer names, and saves how they were drawn. A lot is taken at no other time.
- A `LOT` that could settle one tie is refused for every later one, so a second result for the same drawing decides nothing.
- `COUNT`, or a `LOT` that names its round, gives the next round whenever the last sheet calls for it. That round is saved unless another got there first, or the save itself fails.

### The result sheet
- It's refused until the count is complete. After that it's always given, and is the same whoever asks.
- It's made from the last round's sheet, which has the winners, and a column for every round in order, with any drawing of lots.
- A column has each candidate's total and the exhausted votes, cut to two places. A cut total reaches the quota if the exact one did, and not otherwise.
- Each column adds up exactly to the valid vote. Its rounding loss is whatever makes up that sum, so it can be more than the round's own.

### Who may do what
- Only someone signed in as the officer sets up, rules, settles, voids, seals, counts, enters lots and uses `DIFFERENCES`, and only a clerk enters or checks papers. An observer changes nothing, and can't use `SHOW`.
- Who is signed in on a connection never changes while it has an unfinished batch or check, and that's handed in under that name.
- Until the first round is counted, nothing that observers are sent depends on the rankings that clerks keyed, apart from which papers differ, so they see no totals. They do see each doubtful paper's note, and each ruling and decision.
- `SHOW` tells a clerk nothing of the rankings in another clerk's batch or in any check, voided or not, beyond which papers differ. Until the first round is counted, the same goes for everything else that they can look up. That `SHOW` hides even which papers differ is only tested.
- A check is blind. The first keying's rankings make no difference to the replies to `CHECK` or to each line of keying, or to whether `END` is refused, and why.

### Connections
- A connection that's marked as staff is never picked to make room, and none is picked while there's room.
- While any observer has a place, a newcomer to a full room replaces one, so observers can't take it past its capacity.

### Where the proofs stop
- The proofs are about calls that return. They don't rule out a panic or running out of memory, which would end that connection with no reply.
- They take the store library on trust, and assume a data folder that only this server has written.
- They begin with a parsed line and a signed-in role, and end with a sheet's totals and who is elected or excluded, before those are put into words. So the totals on a sheet or the result sheet are proved, but printing them in the right rows, beside the right names, is only tested.
- The proofs of what observers and clerks can't learn say nothing of what the sheets give away, or of how long a reply takes. The working shows even a bundle of one paper, so when a candidate has very few papers, a sheet can show part of one voter's ranking. An officer can read every paper.

### What's checked as the server runs
Every save is checked against the rules in src/state_rules.stet, including those that are proved. Two rules are checked on every round, and aren't proved. A sheet's valid vote has to equal the box's total less the rejections. And each round begins with a recount from the sealed papers, which has to match every earlier sheet.

## What's only tested

- A line is read correctly, and signing in works. Each batch, check, lot and reply passes unchanged between the connection and the proved code.
- Staff are marked as staff, and whoever is picked to make room is dropped. Staff are answered ahead of observers, and within ten seconds, with 1,024 open files and with 20,000. Five hundred watchers keep their places, and anyone may pause in a line for as long as NOTES.md says.
- A clerk can read their own batches, gets `ERR denied` for another's, and sees no trace of a check in `SHOW`.
- The officer's `SHOW`, `DIFFERENCES`, `STATUS` and `BATCHES` describe checks correctly.
- A name that's taken is refused, candidates are listed in the order of their codes, and a `LOT` that names no round is taken.
- The record has the right words, with a ruling before the clerk's note, and a watcher gets each line once.
- The sheets and their working are printed correctly, and cite the right round for breaking a tie.
- The result sheet is printed correctly, with its numbers of papers, its quota, its winners' names and its lines for lots. It reads the same after a restart.
- Right-to-left names stay in their places. That test uses FriBidi, and is skipped on a machine without it.
- Older data and backups open, and the rules hold through races, crashes and disk failures.

Other tests compare 3,000 random elections with a separate plain count, 500 result sheets with their rounds' sheets, and the server's box with a plain list. They also change the papers, and compare all that observers and checkers are sent.

## In more detail

### Doubtful papers

A clerk's note can say anything, so it always runs to the end of its line. A ruling reads like this in the reply, the record and the news. Lines that an older version put in a record stay as they were.

    accepted b1/3 as CODES: REASON; clerk's note: NOTE
    rejected b1/3: REASON; clerk's note: NOTE

`SHOW` gives a doubtful paper as one of these, and the last is for a voided batch:

    3. doubtful, waiting: NOTE
    3. doubtful, accepted as CODES: NOTE
    3. doubtful, rejected: NOTE
    3. doubtful: NOTE

### Checking

A hand count can't catch a miskeyed preference, but a second keying can. Checks are optional unless the officer sends `CHECKS required` before `OPEN`. Then every batch in the box needs one before the seal, so have at least two clerks.

Another clerk takes the batch's papers in the same order, sends `CHECK b1`, keys them as for a batch, and sends `END b1`. They aren't shown the first keying. A batch is checked only once, and neither keying can be edited afterward, so if the papers were out of order it may be quickest to void the batch and start again.

    checked batch b1: 6 papers, 3 differing, 1 newly doubtful

- A paper that was first keyed as doubtful stays as it is, with any ruling.
- One that only the checker doubts goes to `DOUBTS`, with the checker's note.
- Two rankings that aren't identical are a *difference*, which stops the seal even if checks are optional.

The officer finds each difference in `DIFFERENCES`, looks at the paper, and sends `SETTLE`, or `ACCEPT` or `REJECT` if neither keying is right. They may decide again until the seal, and the latest decision stands. `STATUS` has the numbers of checks and differences, and `BATCHES` names each checker.

The officer's `SHOW` follows each differing or newly doubtful paper with the checker's keying. The last of these is for a voided batch:

    2. check, waiting: bob ann
    2. check, first stands: bob ann
    2. check, second stands: bob ann
    2. check, accepted as cy bob: bob ann
    2. check, rejected: doubtful: NOTE
    2. check: bob ann

The first clerk's `SHOW` is as if there were no check, and the checker can't `SHOW` the batch. Anyone can learn which papers differed and what the officer decided, including the ranking in an `ACCEPT`. So both clerks can tell where the other keyed the same as they did.

### The result sheet

`RESULT` gets `ERR phase` until the count is complete. After that, it gives anyone the same sheet, in one reply.

Each column has the totals that its round ended on. The candidates' and the exhausted votes are cut to two places, and never rounded up. **`Rounding loss` here includes what that cuts off,** so that every column adds up to the valid vote. It can therefore be more than on the round's own sheet, by less than 0.01 for each figure above it, and can fall from one column to the next. `SHEET` has the exact figures.

The table is never split. With 100 candidates it can have 100 columns, and be over 1,000 characters wide.

### Names

`CANDIDATE` gets `ERR exists` for a name that's taken. When names are compared, case, spaces and invisible characters are left out, and i, ı, İ and I are one letter. So `AYŞE YILDIZ` is `Ayşe Yıldız`, and `Ann Mc Kay` is `Ann McKay`. If two people's names clash, add a branch or an initial.

**That can't stop every case of one person standing twice.** Other accents and punctuation still tell names apart, so `Jose Diaz` is added beside `José Díaz`, and so is a name in capitals that drops its accents. The same goes for another spelling or order, or a lookalike letter from another script. The officer answers for those, and for a name that matches a row's heading, such as "Exhausted". An election that already has a pair that would now be refused still opens and counts.

Where a sentence lists names and any of them has a comma, it has semicolons between them, as in `Elected: Okafor, Ann; Lee, Martin; and Thomas, Grace.`

A name may be in any script. On the sheets, one in a right-to-left script, such as Hebrew or Arabic, has invisible direction marks around it (U+200E, and U+202A to U+202C). Each line then reads from left to right, with the name whole and the figures under their headings, whether a viewer guesses the line's direction or takes it as left to right. Keep those characters when you copy a sheet, and print it in a fixed-width font that has the script.

## Sizes and limits

### Size and speed

The box holds a million papers, in batches of up to 1,000, for up to 100 candidates. With every paper ranking all 100, the server used about 400 MB, and a round took under 2 seconds with mixed papers. Each round recounts from the start, so late ones are slower. When nearly all the papers followed one slate for 99 seats, the slowest round took 8 seconds and the whole count 5 minutes.

These figures are for the largest box, fully checked, with every paper ranking all 100 candidates, and scripts in place of the staff:

| Papers that differ | Keying twice | Settling | Slowest round | Memory | Disk |
|-|-:|-:|-:|-:|-:|
| 2% | 50 s | 1 s | 1.5 s | 520 MB | 235 MB |
| 99.9% | 50 to 60 s | 40 s | 2.1 s | 610 MB | 290 MB |

### Crowds of observers

However many connections observers hold, and whatever they send or leave unsent, an officer or clerk who connects and sends a right `LOGIN` within a second is signed in within ten seconds, and observers hold up no later command for longer. Observers take turns, so they may wait, and so may anything that staff send before their `LOGIN`. With 14,000 observers all asking for a result sheet of 100 rounds, staff waited under half a second. Nobody who has signed in is dropped to make room.

With 1,024 open files, there's room for 660 connections, and 500 watchers always keep their places beside 50 staff. Beyond that, each newcomer replaces an observer, who gets `ERR busy` if they're still reading. A watcher can come back with `WATCH line`, and miss nothing. For more room, raise `ulimit -Hn`.

There's no defence against a flood of new connections: in a full room of 660, someone who has yet to send their `LOGIN` is only sure to outlast the next 80 arrivals. A token under 16 bytes is refused for a while after 30 wrong tries from the same public address, whoever made them, so use full-length ones.

### Rare limits

- **A check can't catch a slip on a paper that was first keyed as doubtful.** What the checker keys for it is saved, but shown to nobody. So a mistyped `ACCEPT` is counted, even when checks are required.
- **Only a doubtful or differing paper can be rejected.** If the officer finds that some other paper is invalid, its batch has to be voided and keyed again.
- **`DOUBTS` and `DIFFERENCES` have no second page.** They list the first 200 papers, and later ones come into view as those are decided. The officer can read any paper with `SHOW`.
- **The server doesn't tell staff when memory is the trouble.** With 100 MB, `END` got `ERR down` after 531,000 papers that ranked 100 candidates. With 256 MB, the largest box was sealed, but `COUNT` ended the connection with no reply. Nothing that was saved is lost, so restart the server with more memory.
- **A data file that loses its end looks like a crash.** The server may start from an earlier point, even before the seal, and say so only in its log. So keep a backup, and observers' copies of the record.
- **A pasted name that has an invisible direction mark is refused,** with `ERR usage` and a request for plain text. Type the name afresh.
- **A list of names can be ambiguous** if a name has a semicolon or the word "and" in it. The sheet's table is still clear.
- **A data folder from before there were checks** opens with them optional. Once this version has used it, an older one may refuse it.

## The code

These files are in src/:

- **The count** is in count.stet, with ties in choice.stet, transfers in piles.stet, and their figures in tally.stet and sheet.stet. rounds.stet runs the count on the saved election.
- **The sheets** are printed by report.stet, and column.stet cuts a round's figures for the result sheet. names.stet compares, lists and lays out names.
- **The saved election** is in state.stet, with papers.stet and terms.stet. state_checks.stet has checks and differences, and state_rules.stet has the rules for every save.
- **A line** is read by talk.stet and parsed by protocol.stet. session.stet hands it to queries.stet, keying.stet or rounds.stet, or has host.stet save a change, such as one of those in orders.stet. staff.stet signs people in, and reply.stet frames the answer.
- **Observers are kept out of the staff's way** by room.stet, which says who keeps a connection when the server is full, and by turns.stet, which says who waits, and when.
- **privacy.stet is only a proof,** of what observers and clerks can't tell. It covers `queries.run`, `queries.news`, `Keying.run`, `State.add_batch`, `State.add_check` and `orders.run`, so add any new way to send or save to it.

`stet prove` proves the claims, and `stet test --scripts` runs the tests, which are of three kinds:

- **A module's tests** are beside it. Many use the desk in console.tests, which runs commands with no connection, and the lines in commands.tests. model.tests is the plain count.
- **The scenes** in src/scenes/ and main.tests run the whole server on a simulated network, disk and clock.
- **The scripts** in test/ drive the built server, with the help of harness.py. readme.py runs this page's commands as they're written. The two in slow/ try the largest election and 14,000 observers, and have to be run by hand.
