// Proves that observers can't tell what the ordinary papers say, until a round is counted, and that
// a clerk can't tell what other clerks' papers say. Nothing calls this code.
//
// Take two elections that differ only in those papers' rankings, in either keying. The first four
// claims say that such a reader is sent the same in both, even as they key a check. The last three
// say that the elections still differ only in that way after each batch, each check that finds the
// same papers to differ, and each order, and that those write the same words in the record.
import ./keying { Keying }
import ./orders
import ./papers { Batch }
import ./protocol { Keystroke, Order, Query }
import ./queries
import ./reply { Refusal, Reply }
import ./staff { User }
import ./state { State }
import ./terms { Code }

// A refusal could give something away too.
type Outcome<T> = replied(T) | refused(Refusal)

fn outcome<T>(command: fn() -> T fails Refusal) -> Outcome<T> {
  :replied(command() catch refusal { return :refused(refusal) })
}

spec fn Outcome.refusal(self) -> Refusal? {
  if self is :refused(refusal) { refusal } else { none }
}

fn answer(state: State, reader: User?, query: Query) -> Outcome<Reply> {
  outcome(() => queries.run(state, reader, query))
}

// The two elections agree on each batch that's recorded under this name, voided or not.
spec fn agree_on_batches_of(clerk: Str, one: State, other: State) -> Bool {
  every label: Code {
    (if one.batches.row(label) is some(batch) and batch.clerk == clerk {
      other.batches.row(label) == some(batch)
    })
      and (if one.voided.row(label) is some(batch) and batch.clerk == clerk {
        other.voided.row(label) == some(batch)
      })
  }
}

pub proof fn queries_show_no_ranking(one: State, other: State, reader: User?, query: Query) {
  require one.looks_like(other)
  require query is not :differences  // session.stet keeps that for the officer.
  require if reader is some(user) {
    user.role is :clerk and agree_on_batches_of(user.name, one, other)
  }

  claim if answer(one, reader, query) returns ours and answer(other, reader, query) returns theirs {
    ours == theirs
  }

  prove one.batches.size() == other.batches.size()
  prove one.checks.size() == other.checks.size()

  if query is :batches(first) { same_labels(one, other, first) }
}

pub proof fn news_shows_no_ranking(one: State, other: State, line: Int) {
  require one.looks_like(other)

  claim queries.news(one, line) == queries.news(other, line)
}

pub fn keying_shows_no_ranking(
  one: State,
  other: State,
  clerk: Str,
  so_far: Keying,
  keystroke: Keystroke,
) -> ProofOnly<Bool> fails nothing {
  claim result

  var ours = copy so_far, theirs = copy so_far
  said_here = outcome(() => ours.run(one, clerk, keystroke))
  said_there = outcome(() => theirs.run(other, clerk, keystroke))
  proof_only(if one.looks_like(other) { said_here == said_there and ours == theirs } else { true })
}

// A checker can't try a keying out. Whatever is in it, a refusal gives nothing away.
pub fn refusing_a_check_shows_no_ranking(
  edit one: State,
  other: State,
  label: Code,
  check: Batch,
) -> ProofOnly<Bool> fails nothing {
  claim result

  spec were_alike = one.looks_like(other)
  foreseen = outcome(() => other.batch_to_check(label, check.clerk))
  said = outcome(() => one.add_check(label, check))
  proof_only(if were_alike { said.refusal() == foreseen.refusal() } else { true })
}

pub fn entering_shows_no_ranking(
  edit one: State,
  edit other: State,
  label: Code,
  ours: Batch,
  theirs: Batch,
) -> ProofOnly<Bool> fails nothing {
  claim result

  spec were_alike = one.looks_like(other) and ours.looks_like(theirs)
  proof if were_alike { papers.alike_in_doubts(ours, theirs) }
  said_here = outcome(() => one.add_batch(label, ours))
  said_there = outcome(() => other.add_batch(label, theirs))

  // Both take the batch or neither does, and then both list the same doubts.
  prove if were_alike { (said_here is :replied(_)) == (said_there is :replied(_)) }
  prove if were_alike { identical(one.unruled, other.unruled) }
  proof_only(if were_alike { said_here == said_there and one.looks_like(other) } else { true })
}

pub fn checking_shows_only_which_papers_differ(
  edit one: State,
  edit other: State,
  label: Code,
  ours: Batch,
  theirs: Batch,
) -> ProofOnly<Bool> fails nothing {
  claim result

  here = one.batches.get(label) else return proof_only(true)
  there = other.batches.get(label) else return proof_only(true)
  if here.papers.size != ours.papers.size or there.papers.size != theirs.papers.size {
    return proof_only(true)
  }

  have_same_differences = here.differences(ours) == there.differences(theirs)

  spec were_alike = one.looks_like(other) and ours.looks_like(theirs) and have_same_differences
  proof if were_alike { papers.alike_in_new_doubts(here, there, ours, theirs) }
  said_here = outcome(() => one.add_check(label, ours))
  said_there = outcome(() => other.add_check(label, theirs))

  prove if were_alike { (said_here is :replied(_)) == (said_there is :replied(_)) }
  proof_only(if were_alike { said_here == said_there and one.looks_like(other) } else { true })
}

pub fn orders_show_no_ranking(edit one: State, edit other: State, order: Order) -> ProofOnly<Bool>
    fails nothing {
  claim result

  spec were_alike = one.looks_like(other)

  // VOID gives the batch's size, which is the same in both.
  prove if were_alike and order is :void(label, _) {
    one.batches.row(label)?.papers.size == other.batches.row(label)?.papers.size
  }

  said_here = outcome(() => orders.run(edit one, order))
  said_there = outcome(() => orders.run(edit other, order))

  prove if were_alike and order is :void(_, _) { said_here == said_there }
  prove if were_alike and order is :accept(_, _, _) | :reject(_, _) { said_here == said_there }
  prove if were_alike { said_here == said_there }
  prove if were_alike { one.looks_like(other) }
  proof_only(if were_alike { said_here == said_there and one.looks_like(other) } else { true })
}

proof fn same_labels(one: State, other: State, first: Str) {
  require one.looks_like(other)

  claim queries.labels_from(one, first) == queries.labels_from(other, first)

  (ours, theirs) = (queries.labels_from(one, first), queries.labels_from(other, first))
  pages_agree(ours, theirs, one, first, ours.size)
}

// There's only one page that begins at a given label.
proof fn pages_agree(ours: [Code], theirs: [Code], state: State, first: Str, size: Int) {
  require queries.is_page(ours, state, first) and queries.is_page(theirs, state, first)
  require 0 <= size <= ours.size

  claim size <= theirs.size and every at in 0..size { ours[at] == theirs[at] }

  if size > 0 { pages_agree(ours, theirs, state, first, size - 1) }
}
