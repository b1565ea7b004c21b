// The commands that only read.
import server/store
import ./column { Column }
import ./papers { Batch, Decision, Paper, PaperId, Ruling }
import ./protocol { Query, Verb }
import ./reply { Refusal, Reply, table_lines }
import ./report
import ./staff { User }
import ./state { Event, State }
import ./terms { Candidate, Code }

const lines_per_page = 200

// `reader` is none for an observer.
pub fn run(state: State, reader: User?, query: Query) -> Reply {
  match query {
    :help => help()
    :record(first) => record(state, first)
    :status => status(state)
    :doubts => doubts(state)
    :differences => differences(state)
    :batches(first) => batches(state, first)
    :show(label) => show(state, reader, label)
    :sheet(number) => sheet(state, number else state.rounds.size())
    :working(number, first) => working(state, number, first)
    :result => result_sheet(state)
  }
}

// Whoever asks for the result gets the same answer.
pub proof fn one_result_for_all(state: State, one: User?, other: User?) {
  claim if run(state, one, :result) returns ours and run(state, other, :result) returns theirs {
    ours == theirs
  }
}

fn help() -> Reply {
  rows: List<List<Text>> = Verb.all.map(verb => [verb.usage, verb.access.name, verb.purpose])
  Reply { lines: table_lines(rows, []), summary: "{rows.size} commands" }
}

fn status(state: State) -> Reply {
  slate = state.slate()
  var lines = List<Text>()
  if state.election is some(election) { lines.push(report.title(election)) }
  lines.append(table_lines(slate.map(candidate => [candidate.code, candidate.name]), []))
  if state.phase is not :setup {
    lines.push("Papers in the box: {state.paper_count}")
    lines.push("Doubtful papers: {state.rulings.size()} ruled on, {state.unruled.size()} waiting")
    lines.push(
      "Batches checked: {state.checks.size()} of {state.batches.size()}, {state.checking.name}"
    )
    lines.push("Differences: {state.decisions.size()} settled, {state.unsettled.size()} waiting")
  }

  latest = state.rounds.size()
  if state.rounds.read(latest, round => report.outlook(round.sheet, slate)) is some(outlook) {
    lines.append(["Rounds counted: {latest}", outlook])
  }

  Reply { lines, summary: state.phase.description }
}

// Later papers come into view as the first ones are ruled on.
fn doubts(state: State) -> Reply {
  page = state.unruled.all().limit(lines_per_page).to_list()
  Reply {
    lines: page.map(((id, note)) => "{papers.describe_id(id)} {note}"),
    summary: "{page.size} shown of {state.unruled.size()} waiting",
  }
}

fn differences(state: State) -> Reply {
  slate = state.slate()
  lines: List<Text> = state.unsettled.all().limit(lines_per_page).keys().map(id => {
    (some(first), some(second)) = state.keyings(id) else panic("a difference has two keyings")
    "{papers.describe_id(id)} first: {first.describe(slate)}; second: {second.describe(slate)}"
  })

  Reply { lines, summary: "{lines.size} shown of {state.unsettled.size()} waiting" }
}

// All that BATCHES says of a batch.
data Listing { label: Code, size: Size, clerk: Text, checker: Text? }

fn batches(state: State, first: Str) -> Reply {
  listings = labels_from(state, first).map(label => {
    checker = state.checks.read(label, check => check.clerk)
    state.batches.read(label, batch => Listing {
      label,
      size: batch.papers.size,
      clerk: batch.clerk,
      checker,
    }) else panic("its label was just listed")
  })

  batch_page(listings, state.batches.size())
}

// The box's labels from `first` on, in order, up to the one that begins the next page.
pub spec fn is_page(labels: [Code], state: State, first: Str) -> Bool {
  labels.size <= lines_per_page + 1
    and (every at, label in labels {
      state.batches.row(label) is not none
        and label >= first
        and every earlier in 0..at { labels[earlier] < label }
    })
    and every label: Code {
      if state.batches.row(label) is not none and label >= first and not labels.has(label) {
        labels.size > lines_per_page and every shown in labels { shown < label }
      }
    }
}

pub fn labels_from(state: State, first: Str) -> List<Code> {
  claim is_page(result, state, first)

  state.batches.all().from(first).limit(lines_per_page + 1).keys()
}

fn batch_page(listings: [Listing], total: Size) -> Reply {
  var rows: List<List<Text>> = [["Batch", "Papers", "Clerk", "Checker"]]
  for Listing { label, size, clerk, checker } in listings.first_items(lines_per_page) {
    rows.push([label, "{size}", clerk, checker else "-"])
  }

  summary: Text = if listings.get(lines_per_page) is some(next) {
    "for more, write BATCHES {next.label}"
  } else {
    "{total.with_noun("batch", "batches")} in the box"
  }

  Reply { lines: table_lines(rows, [:left, :right]), summary }
}

fn show(state: State, reader: User?, label: Code) -> Reply {
  slate = state.slate()
  if state.voided.get(label) is some(batch) {
    // What was decided about its papers left the box with it.
    ensure_may_read(reader, label, batch)
    check = check_to_show(reader, label, state.voided_checks)
    lines = read_back(batch, check, slate, (_, _) => "")
    return Reply { lines, summary: "batch {label}, entered by {batch.clerk}, was voided" }
  }

  batch = state.batch(label)
  ensure_may_read(reader, label, batch)
  check = check_to_show(reader, label, state.checks)
  lines = read_back(batch, check, slate, (number, paper) => {
    ", {describe_fate(state, (label, number), paper, slate)}"
  })

  Reply { lines, summary: "batch {label}, entered by {batch.clerk}, is in the box" }
}

fn ensure_may_read(reader: User?, label: Code, batch: Batch) {
  may_read = reader is some(user) and (user.role is :officer or user.name == batch.clerk)
  if not may_read { fail Refusal(:denied, "batch {label} is another clerk's") }
}

// The batch's own clerk reads it as if there were no check.
fn check_to_show(reader: User?, label: Code, checks: store.Table<Code, Batch>) -> Batch? {
  if reader?.role is some(:officer) { checks.get(label) } else { none }
}

// Gives each paper a line, and another if the checker keyed an ordinary paper in some other way.
// `fate` has the words that follow "doubtful" or "check", for that keying of that paper.
fn read_back(
  batch: Batch,
  check: Batch?,
  slate: [Candidate],
  fate: fn(Int, Paper) -> Text,
) -> List<Text> {
  var lines = List<Text>()
  for at, first in batch.papers {
    number = at + 1
    match first {
      :doubtful(note) => lines.push("{number}. doubtful{fate(number, first)}: {note}")
      :ranked(_) => {
        lines.push("{number}. {first.describe(slate)}")
        if check?.papers.get(at) is some(second) and second != first {
          lines.push("{number}. check{fate(number, second)}: {second.describe(slate)}")
        }
      }
    }
  }

  lines
}

// What the officer has made of a keying that raised a doubt, or else a difference.
fn describe_fate(state: State, id: PaperId, keying: Paper, slate: [Candidate]) -> Text {
  match keying {
    :doubtful(_) => describe_ruling(state.rulings.get(id), slate)
    :ranked(_) => describe_decision(state.decisions.get(id), slate)
  }
}

fn describe_decision(decision: Decision?, slate: [Candidate]) -> Text {
  match decision {
    none => "waiting"
    some(:stands(side)) => "{side.name} stands"
    some(:ruled(ruling)) => describe_ruling(ruling, slate)
  }
}

fn describe_ruling(ruling: Ruling?, slate: [Candidate]) -> Text {
  match ruling {
    none => "waiting"
    some(:accepted(ranking)) => "accepted as {papers.describe_ranking(ranking, slate)}"
    some(:rejected) => "rejected"
  }
}

pub fn sheet(state: State, number: Int) -> Reply {
  lines = sheet_lines(state, number) else fail not_counted(state)
  Reply { lines, summary: "round {number} of {state.rounds.size()} so far" }
}

fn sheet_lines(state: State, number: Int) -> List<Text>? {
  slate = state.slate()
  state.rounds.read(number, round => report.sheet_lines(round.sheet, round.draw, slate))
}

fn working(state: State, number: Int, first: Int) -> Reply {
  slate = state.slate()
  state.rounds.read(number, round => {
    bundles = round.sheet.bundles
    rest = bundles[min(first - 1, bundles.size)..]
    summary: Text = if rest.size > lines_per_page {
      "for more, write WORKING {number} {first + lines_per_page}"
    } else {
      "end of the working"
    }

    Reply { lines: report.working_table(rest.first_items(lines_per_page), slate), summary }
  }) else fail not_counted(state)
}

fn not_counted(state: State) -> Refusal {
  Refusal(:missing, "there's no such round, with {state.rounds.size()} counted")
}

// The rounds are read in place, since their working can be long and none of it is shown.
fn result_sheet(state: State) -> Reply {
  // It's given just when the count is complete, and is made from the last sheet and every round.
  spec final = state.rounds.row(state.rounds.size())?.sheet
  claim succeeds == (final?.next is some(:finished))
  claim if succeeds {
    last report.result_lines returned printed and printed == result.lines
  }

  claim before report.result_lines(_, _, shown, ending, _) {
    some(ending) == final
      and shown.size == state.rounds.size()
      and every at, one in shown { state.rounds.row(at + 1) is some(round) and one.shows(round) }
  }

  latest = state.rounds.size()
  if state.rounds.read(latest, round => round.sheet.next) is not some(:finished) {
    fail Refusal(:phase, "the count isn't complete")
  }

  election = state.election else panic("the box was opened with no election")
  slate = state.slate()
  columns = List.filled_by(latest, at => {
    state.rounds.read(at + 1, round => Column(round)) else panic("rounds are numbered from 1")
  })

  lines = state.rounds.read(latest, round => {
    report.result_lines(election, state.paper_count, columns, round.sheet, slate)
  }) else panic("it was just read")

  Reply { lines, summary: "result after {latest.with_noun("round", "rounds")}" }
}

fn record(state: State, first: Int) -> Reply {
  page = state.record.all().from(first).limit(lines_per_page).to_list()
  lines = page.map(((number, event)) => event_line(number, event))
  summary: Text = if page.last() is some((last, _)) and last < state.record.size() {
    "for more, write RECORD {last + 1}"
  } else {
    "end of the record"
  }

  Reply { lines, summary }
}

// What a watcher is sent for a line of the record, or none if there's no such line yet.
pub fn news(state: State, number: Int) -> List<Text>? {
  event = try state.record.get(number)
  var lines: List<Text> = [event_line(number, event)]
  if event.round is some(round) {
    lines.append(
      sheet_lines(state, round) else panic("a round is saved with its line of the record")
    )
  }

  lines
}

fn event_line(number: Int, event: Event) -> Text { "#{number} {event.at} {event.by} {event.what}" }
