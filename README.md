# Union ballot count console

A TCP console for one union election. Clerks key batches of anonymous ranked papers, and can check each other's by keying them again. The officer rules on the doubtful papers, settles the differences and seals the box. The server then counts by single transferable vote, a round at a time, and prints a sheet for each that observers can check by hand. A tie that earlier rounds can't resolve stops it until the officer enters a drawing of lots. At the end, one result sheet shows the whole count.

**Hold the counting rules in NOTES.md against your rule book before a real election.**

## Running it

    stet build
    OFFICERS=olga:demo-officer-token CLERKS=carl:demo-clerk-token tmp/main --listen 127.0.0.1:7400 --data demo

In another terminal, play a small election from start to finish:

    bash -c 'exec 3<>/dev/tcp/127.0.0.1/7400; cat example.txt >&3; cat <&3'

Its second sheet is:

    ROUND 2: surplus of Ann Okafor
    Ann Okafor has the largest surplus.
    Ann Okafor keeps the quota of 5.00000, and passes on 2.00000.
    Each paper's value is multiplied by 2.00000 / 7.00000, and cut to five places.

    Candidate        Before    Change     Total
    Ann Okafor      7.00000  -2.00000   5.00000  elected in round 1
    Bob Díaz        2.00000  +1.14284   3.14284
    Cy Lindqvist    2.00000  +0.28571   2.28571
    Di Mehta        2.00000  +0.28571   2.28571
    Exhausted       0.00000  +0.28571   0.28571
    Rounding loss   0.00000  +0.00003   0.00003
    Valid vote     13.00000            13.00000

    Moved to      Papers  Old value  New value    Votes
    Bob Díaz           4    1.00000    0.28571  1.14284
    Cy Lindqvist       1    1.00000    0.28571  0.28571
    Di Mehta           1    1.00000    0.28571  0.28571
    Exhausted          1    1.00000    0.28571  0.28571

    STOPPED for lots. The officer draws who is excluded, from: cy, di.

To work by hand, connect with any line client, such as netcat, and type `HELP`.

OFFICERS and CLERKS are lists of `name:token`, with commas between. Make real tokens from 16 random bytes. The connection isn't encrypted, so beyond one machine use a tunnel. The `--data` folder holds one election, and the next needs a new folder.

## Commands

| Who | Command | What it does |
|-|-|-|
| anyone | `HELP`, `QUIT`, `LOGIN officer token`, `LOGIN clerk token` | |
| | `STATUS`, `BATCHES [label]`, `DOUBTS` | Show where things stand, the batches, and the papers that await a ruling |
| | `SHEET [round]`, `WORKING round [line]` | Show a round's sheet, and every bundle of papers that it moved |
| | `RESULT` | Show the whole count on one sheet, once it's complete |
| | `RECORD [line]`, `WATCH [line]` | Show who did what and when, or follow that and the sheets live |
| officer | `ELECTION seats: title`, `CANDIDATE code: full name`, `STRIKE code`, `CHECKS required`, `CHECKS optional`, `OPEN` | Set up, and open the box |
| clerk | `BATCH label papers` | Begin a batch, giving a hand count of its papers |
| | `CHECK label` | Begin keying another clerk's batch again |
| | `PAPER code code ...`, `DOUBT: what's on it` | Key a ranking, or a doubtful or blank paper |
| | `UNDO`, `CANCEL`, `END label` | Take back a paper, drop the batch or check, or save it if it matches the hand count |
| either | `SHOW label` | Read a batch back. A clerk may read only their own, voided or not, and the officer any |
| officer | `ACCEPT label/n code code ...: reason`, `REJECT label/n: reason` | Rule on a doubtful paper, or on a difference where neither keying is right |
| | `DIFFERENCES` | Show both keyings of each difference that awaits a decision |
| | `SETTLE label/n first: reason`, `SETTLE label/n second: reason` | Say which keying is right |
| | `VOID label: reason` | Take a wrongly keyed batch out of the box |
| | `SEAL papers` | Seal the box, if it holds that many papers, none awaits a ruling or a decision, and no required check is missing |
| | `COUNT` | Count the next round |
| | `LOT code [round]: how it was drawn` | Enter who was drawn, and count that round. They're excluded, or their surplus goes first. If they've been in a drawing before, give the number of the round that's about to be counted |

A reply is any number of indented lines, and then `OK …` or `ERR kind: reason`. A watcher's news comes between replies, in lines that begin with `*`. A change gets its `OK` once it's on disk. After `ERR down` or a lost connection, see `RECORD` for whether it was saved. Any other `ERR` changes nothing.

A clerk's note can say anything, so it always runs to the end of its line. A ruling reads like this in the reply, the record and the news. Lines that an older version put in a record stay as they were.

    accepted b1/3 as CODES: REASON; clerk's note: NOTE
    rejected b1/3: REASON; clerk's note: NOTE

`SHOW` gives a doubtful paper as one of these, and the last is for a voided batch:

    3. doubtful, waiting: NOTE
    3. doubtful, accepted as CODES: NOTE
    3. doubtful, rejected: NOTE
    3. doubtful: NOTE

The box holds a million papers, in batches of up to 1,000, for up to 100 candidates. With every paper ranking all 100, the server used about 400 MB. With 256 MB, that box can be sealed, but not counted until a restart with more. A round took under 2 seconds with mixed papers, and up to 7 when nearly all followed one slate for 99 seats.

### The result sheet

`RESULT` gets `ERR phase` until the count is complete. After that, it gives anyone the same sheet for the noticeboard, in one reply. For the election above, that's:

    RESULT: Branch Executive, 2 seats
    Papers: 14, 13 valid, 1 rejected. Quota: 5.

    Candidate      Round 1  Round 2  Round 3  Round 4
    Ann Okafor        7.00     5.00     5.00     5.00  elected in round 1
    Bob Díaz          2.00     3.14     3.14     0.00  excluded in round 4
    Cy Lindqvist      2.00     2.28     0.00     0.00  excluded in round 3
    Di Mehta          2.00     2.28     3.28     3.57  elected in round 4
    Exhausted         0.00     0.28     1.57     4.42
    Rounding loss     0.00     0.02     0.01     0.01
    Valid vote       13.00    13.00    13.00    13.00

    Round 3: Cy Lindqvist was drawn by lot: slip drawn from a hat, before both agents
    The count is complete. Elected: Ann Okafor and Di Mehta.

Each column has the totals that its round ended on. The candidates' and the exhausted votes are cut to two places, and never rounded up. **`Rounding loss` here includes what that cuts off,** so that every column adds up to the valid vote. It can therefore be more than on the round's own sheet, by less than 0.01 for each figure above it, and can fall from one column to the next. `SHEET` has the exact figures.

The table is never split. With 100 candidates it can have 100 columns, and be over 1,000 characters wide.

### Names

`CANDIDATE` gets `ERR exists` for a name that's taken. When names are compared, case, spaces and invisible characters are left out, and i, ı, İ and I are one letter. So `AYŞE YILDIZ` is `Ayşe Yıldız`, and `Ann Mc Kay` is `Ann McKay`. If two people's names clash, add a branch or an initial.

**That can't stop every case of one person standing twice.** Other accents and punctuation still tell names apart, so `Jose Diaz` is added beside `José Díaz`, and so is a name in capitals that drops its accents. The same goes for another spelling or order, or a lookalike letter from another script. The officer answers for those. An election that already has a pair that would now be refused still opens and counts.

Where a sentence lists names and any of them has a comma, it has semicolons between them, as in `Elected: Okafor, Ann; Lee, Martin; and Thomas, Grace.`

A name may be in any script. On the sheets, one in a right-to-left script, such as Hebrew or Arabic, has invisible direction marks around it (U+200E, and U+202A to U+202C). Each line then reads from left to right, with the name whole and the figures under their headings, whether a viewer guesses the line's direction or takes it as left to right. Keep those characters when you copy a sheet, and print it in a fixed-width font that has the script.

### Checking

A hand count can't catch a miskeyed preference, but a second keying can. Checks are optional unless the officer sends `CHECKS required` before `OPEN`. Then every batch in the box needs one before the seal, so have at least two clerks.

Another clerk takes the batch's papers in the same order, sends `CHECK b1`, keys them as for a batch, and sends `END b1`. They aren't shown the first keying. A batch is checked only once, and neither keying can be edited afterward, so if the papers were out of order it may be quickest to void the batch and start again.

    checked batch b1: 6 papers, 3 differing, 1 newly doubtful

- A paper that was first keyed as doubtful stays as it is, with any ruling.
- One that only the checker doubts goes to `DOUBTS`, with the checker's note.
- Two rankings that aren't identical are a *difference*, which stops the seal even if checks are optional.

The officer finds each difference in `DIFFERENCES`, looks at the paper, and sends `SETTLE`, or `ACCEPT` or `REJECT` if neither keying is right. They may decide again until the seal, and the latest decision stands. `STATUS` has the numbers of checks and differences, and `BATCHES` names each checker.

The officer's `SHOW` follows each differing or newly doubtful paper with the checker's keying. The last of these is for a voided batch:

    2. check, waiting: bob ann
    2. check, first stands: bob ann
    2. check, second stands: bob ann
    2. check, accepted as cy bob: bob ann
    2. check, rejected: doubtful: NOTE
    2. check: bob ann

The first clerk's `SHOW` is as if there were no check, and the checker can't `SHOW` the batch. Anyone can learn which papers differed and what the officer decided, including the ranking in an `ACCEPT`. So both clerks can tell where the other keyed the same as they did.

The largest box, fully checked, with every paper ranking all 100 candidates, and scripts in place of the staff:

| Papers that differ | Keying twice | Settling | Slowest round | Memory | Disk |
|-|-:|-:|-:|-:|-:|
| 2% | 50 s | 1 s | 1.5 s | 520 MB | 235 MB |
| 99.9% | 50 to 60 s | 40 s | 2.1 s | 610 MB | 290 MB |

A data folder from before there were checks opens with them optional. Once this version has used it, an older one may refuse it.

### Connections

However many connections observers hold, and whatever they send or leave unsent, an officer or clerk who connects and sends a right `LOGIN` within a second is signed in within ten seconds, and observers hold up no later command for longer. Observers take turns, so they may wait, and so may anything that staff send before their `LOGIN`. With 14,000 observers all asking for a result sheet of 100 rounds, staff waited under half a second. Nobody who has signed in is dropped to make room.

With 1,024 open files, there's room for 660 connections, and 500 watchers always keep their places beside 50 staff. Beyond that, each newcomer replaces an observer, who gets `ERR busy` if they're still reading. A watcher can come back with `WATCH line`, and miss nothing. For more room, raise `ulimit -Hn`.

There's no defence against a flood of new connections: in a full room of 660, someone who has yet to send their `LOGIN` is only sure to outlast the next 80 arrivals. A token under 16 bytes is refused for a while after 30 wrong tries from the same public address, whoever made them, so use full-length ones.

## What's proved

**The box**
- A batch goes only into an open box, under a new label, and is never edited. It leaves only when the officer voids it, and is then kept just as it was, for good. The batches add up to the box's total.
- A check is saved only while the box is open, by another clerk, and for the whole of a batch that's in it and has no check yet. It's never edited, and is kept with its batch if that's voided.
- An unfinished batch or check has each paper as it was keyed, and a finished one is saved as it's handed in. A ruling or a decision is what the officer last said about that paper.
- Each doubtful paper in the box is either waiting or ruled on, and nothing else is. The box is sealed only when every one has a ruling.
- Each difference in the box is either waiting or settled, and nothing else is. The box is sealed only when every one is settled and, if the officer required checks, every batch in it has one.
- No command changes a paper, a check, a ruling or a decision after the seal. None changes the seats, the candidates or whether checks are required once the box is open, or a saved sheet or line of the record.

**The count**
- What's counted is the sealed box's papers less the rejected ones, each once, with the ranking that was keyed or ruled. A paper whose two rankings differ counts as the officer decided, and one whose two rankings agree counts as keyed.
- Each paper begins as a whole vote for its first preference. When its holder's votes move, it goes to its next preference who is still in the running, or is exhausted, at its share of those votes rounded down. No paper counts for someone whom it leaves off, or ranks below a candidate in the running.
- In every round, the candidates' totals, the exhausted votes and the rounding losses add up exactly to the number of valid papers. An exclusion loses nothing to rounding, and a surplus at most 0.00001 for each paper.
- The quota is the smallest whole number of votes that no more candidates can reach than there are seats.
- Whoever reaches the quota is elected and stays elected, and nobody wins without it while a rival is still in the running. No more are elected than there are seats, and the count is complete exactly when the seats are filled. The rounds always come to an end.
- The largest surplus goes first. Candidates are excluded one at a time, and never while a surplus is waiting or a rival in the running has fewer votes.

**Sheets and lots**
- A sheet is saved only after the seal, along with a line of the record. It begins with the totals that the last one ended on, and does what that one said was next. None follows the declaration.
- A tie is broken by the latest sheet on which the candidates differed. If there's none, the count stops for lots among all who were level on every sheet. It goes on only with the one of them whom the officer names, and saves how they were drawn. A lot is taken at no other time.
- A `LOT` that could settle one tie is refused for every later one, so a second result for the same drawing decides nothing.
- `COUNT`, or a `LOT` that names its round, gives the next round whenever the last sheet calls for it. That round is saved unless another got there first, or the save itself fails.

**The result sheet**
- It's refused until the count is complete. After that it's always given, and is the same whoever asks.
- It's made from the last round's sheet, which has the winners, and a column for every round in order, with any drawing of lots.
- A column has each candidate's total and the exhausted votes, cut to two places. A cut total reaches the quota if the exact one did, and not otherwise.
- Each column adds up exactly to the valid vote. Its rounding loss is whatever makes up that sum, so it can be more than the round's own.

**Who may do what**
- Only someone signed in as the officer sets up, rules, settles, voids, seals, counts, enters lots and uses `DIFFERENCES`, and only a clerk enters or checks papers. An observer changes nothing, and can't use `SHOW`.
- Who is signed in on a connection never changes while it has an unfinished batch or check, and that's handed in under that name.
- Until the first round is counted, nothing that observers are sent depends on the rankings that clerks keyed, apart from which papers differ, so they see no totals. They do see each doubtful paper's note, and each ruling and decision.
- `SHOW` tells a clerk nothing of the rankings in another clerk's batch or in any check, voided or not, beyond which papers differ. Until the first round is counted, the same goes for everything else that they can look up. That `SHOW` hides even which papers differ is only tested.
- A check is blind. The first keying's rankings make no difference to the replies to `CHECK` or to each line of keying, or to whether `END` is refused, and why.

**Connections**
- A connection that's marked as staff is never picked to make room, and none is picked while there's room.
- While any observer has a place, a newcomer to a full room replaces one, so observers can't take it past its capacity.

### Where the proofs stop
- They're about calls that return. They don't rule out a panic or running out of memory, which would end that connection with no reply.
- They take the store library on trust, and a data folder that only this server has written. If a data file loses its end, the server may start from an earlier point, even before the seal, and say so only in its log. So keep a backup, and observers' copies of the record.
- They begin with a parsed line and a signed-in role, and end with a sheet's totals and who is elected or excluded, before those are put into words. So the totals on a sheet or the result sheet are proved, but printing them in the right rows, beside the right names, is only tested.
- The proofs of what observers and clerks can't learn say nothing of what the sheets give away, or of how long a reply takes. When a candidate has very few papers, a sheet can show part of one voter's ranking. An officer can read every paper.

**Checked as it runs:** each save is checked against the rules in state_rules.stet, including those that are proved. Two things are only checked. A sheet's valid vote has to equal the box's total less the rejections. And each round begins with a recount from the sealed papers, which has to match every earlier sheet.

**Only tested**
- Reading a line, signing in, and handing each batch, check, lot and reply unchanged between the connection and the proved code.
- That staff are marked as staff, and that whoever is picked to make room is dropped. That staff are answered ahead of observers, and within ten seconds, with 1,024 open files and with 20,000. That 500 watchers keep their places, and how long anyone may pause in a line.
- That a clerk can read their own batches, gets `ERR denied` for another's, and sees no trace of a check in `SHOW`.
- What the officer's `SHOW`, `DIFFERENCES`, `STATUS` and `BATCHES` say of checks.
- Refusing a name that's taken, listing the candidates in the order of their codes, and taking a `LOT` that names no round.
- The words of the record, including that a ruling comes before the clerk's note, and watching.
- The printed sheets, their working, and the round that they cite for breaking a tie.
- The printed result sheet, including its numbers of papers, its quota, its winners' names and its lines for lots, and that it reads the same after a restart.
- How right-to-left names are laid out. test/layout.py does that with FriBidi, and is skipped on a machine without it.
- Opening older data, races, crashes and disk failures.

Other tests compare 3,000 random elections with a separate plain count, 500 result sheets with their rounds' sheets, and the server's box with a plain list. They also change the papers, and compare all that observers and checkers are sent.

## The code

- **The count** is in src/count.stet, with choice.stet (ties), piles.stet (transfers), tally.stet and sheet.stet. rounds.stet runs the count on the saved election. report.stet prints the sheets, column.stet cuts a round's figures for the result sheet, and direction.stet keeps right-to-left names in their places.
- **The saved election** is in state.stet, with papers.stet and terms.stet. state_checks.stet has checks and differences, and state_rules.stet the rules for every save.
- **A line** goes from talk.stet through session.stet and protocol.stet to queries.stet, orders.stet or keying.stet.
- **Who keeps a connection** when the server is full, and how observers take turns, is in room.stet.
- privacy.stet is only a proof, of what observers and clerks can't tell. It covers `queries.run`, `queries.news`, `Keying.run`, `State.add_batch`, `State.add_check` and `orders.run`, so add any new way to send or save to it.
- test/ drives the built server, and slow/largest.sh does so at the largest size. test/crowd.py and test/turns.py try to lock the staff out or hold them up, and slow/largest_crowd.py does so with 14,000 observers.
