// Proves that observers can't tell what the ordinary papers say, until a round is counted, and that
// a clerk can't tell what other clerks' papers say. Nothing calls this code.
//
// Take two elections that differ only in those papers' rankings. The first two claims say that
// such a reader is sent the same in both. The last two say that the elections still differ only in
// that way after each batch and each order, and that those write the same words in the record.
import ./orders
import ./papers { Batch }
import ./protocol { Order, Query }
import ./queries
import ./reply { Refusal, Reply }
import ./staff { User }
import ./state { State }
import ./terms { Code }

// A refusal could give something away too.
type Outcome<T> = replied(T) | refused(Refusal)

fn outcome<T>(command: fn() -> T fails Refusal) -> Outcome<T> {
  :replied(command() catch refusal { return :refused(refusal) })
}

fn answer(state: State, reader: User?, query: Query) -> Outcome<Reply> {
  outcome(() => queries.run(state, reader, query))
}

// The two elections agree on each batch that's recorded under this name, voided or not.
spec fn agree_on_batches_of(clerk: Str, one: State, other: State) -> Bool {
  every label: Code {
    (if one.batches.row(label) is some(batch) and batch.clerk == clerk {
      other.batches.row(label) == some(batch)
    })
      and (if one.voided.row(label) is some(batch) and batch.clerk == clerk {
        other.voided.row(label) == some(batch)
      })
  }
}

pub proof fn queries_show_no_ranking(one: State, other: State, reader: User?, query: Query) {
  require one.looks_like(other)
  require query is not :differences  // session.stet keeps that for the officer.
  require if reader is some(user) {
    user.role is :clerk and agree_on_batches_of(user.name, one, other)
  }

  claim if answer(one, reader, query) returns ours and answer(other, reader, query) returns theirs {
    ours == theirs
  }

  prove one.batches.size() == other.batches.size()

  if query is :batches(first) { same_labels(one, other, first) }
}

pub proof fn news_shows_no_ranking(one: State, other: State, line: Int) {
  require one.looks_like(other)

  claim queries.news(one, line) == queries.news(other, line)
}

pub fn entering_shows_no_ranking(
  edit one: State,
  edit other: State,
  label: Code,
  ours: Batch,
  theirs: Batch,
) -> ProofOnly<Bool> fails nothing {
  claim result

  spec were_alike = one.looks_like(other) and ours.looks_like(theirs)
  proof if were_alike { papers.alike_in_doubts(ours, theirs) }
  said_here = outcome(() => one.add_batch(label, ours))
  said_there = outcome(() => other.add_batch(label, theirs))

  // Both take the batch or neither does, and then both list the same doubts.
  prove if were_alike { (said_here is :replied(_)) == (said_there is :replied(_)) }
  prove if were_alike { identical(one.unruled, other.unruled) }
  proof_only(if were_alike { said_here == said_there and one.looks_like(other) } else { true })
}

pub fn orders_show_no_ranking(edit one: State, edit other: State, order: Order) -> ProofOnly<Bool>
    fails nothing {
  claim result

  spec were_alike = one.looks_like(other)

  // VOID gives the batch's size, which is the same in both.
  prove if were_alike and order is :void(label, _) {
    one.batches.row(label)?.papers.size == other.batches.row(label)?.papers.size
  }

  said_here = outcome(() => orders.run(edit one, order))
  said_there = outcome(() => orders.run(edit other, order))

  prove if were_alike and order is :void(_, _) { said_here == said_there }
  prove if were_alike and order is :accept(_, _, _) | :reject(_, _) { said_here == said_there }
  prove if were_alike { said_here == said_there }
  prove if were_alike { one.looks_like(other) }
  proof_only(if were_alike { said_here == said_there and one.looks_like(other) } else { true })
}

proof fn same_labels(one: State, other: State, first: Str) {
  require one.looks_like(other)

  claim queries.labels_from(one, first) == queries.labels_from(other, first)

  (ours, theirs) = (queries.labels_from(one, first), queries.labels_from(other, first))
  pages_agree(ours, theirs, one, first, ours.size)
}

// There's only one page that begins at a given label.
proof fn pages_agree(ours: [Code], theirs: [Code], state: State, first: Str, size: Int) {
  require queries.is_page(ours, state, first) and queries.is_page(theirs, state, first)
  require 0 <= size <= ours.size

  claim size <= theirs.size and every at in 0..size { ours[at] == theirs[at] }

  if size > 0 { pages_agree(ours, theirs, state, first, size - 1) }
}
