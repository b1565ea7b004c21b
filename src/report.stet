// Puts a round's sheet, and the result sheet, into words and figures that can be checked by hand.
import unicode
import ./choice { Choice, Next }
import ./column { Column }
import ./names
import ./reply { table_lines }
import ./sheet { Bundle, Sheet }
import ./state { Election }
import ./tally { format_votes, one_vote, Row }
import ./terms { Candidate, Remark }

// More working than this would bury the totals, so it's left to the WORKING command.
const max_bundles_on_sheet = 24

// `draw` is the officer's account of the drawing of lots, if the round had one.
pub fn sheet_lines(sheet: Sheet, draw: Remark?, slate: [Candidate]) -> List<Text> {
  var lines = explanation(sheet, slate)
  if draw is some(how) { lines.push("The drawing of lots: {how}") }
  lines.push("")
  lines.append(totals_table(sheet, slate))
  lines.push("")

  if sheet.round > 1 and not sheet.bundles.is_empty() {
    if sheet.bundles.size <= max_bundles_on_sheet {
      lines.append(working_table(sheet.bundles, slate))
    } else {
      lines.push(
        "WORKING {sheet.round} lists the {sheet.bundles.size} bundles of papers that moved."
      )
    }

    lines.push("")
  }

  lines + declarations(sheet, slate) + [outlook(sheet, slate)]
}

fn explanation(sheet: Sheet, slate: [Candidate]) -> List<Text> {
  quota = format_votes(sheet.quota)
  chosen = sheet.choice else return [
    "ROUND 1: first preferences",
    "The quota is {quota}: {sheet.valid_papers} valid / ({sheet.seats} to elect + 1), rounded down, plus 1.",
  ]

  name = name_of(chosen.candidate, slate)
  total = sheet.before.rows[chosen.candidate].votes
  match chosen.task {
    :surplus => {
      surplus = format_votes(total - sheet.quota)
      [
        "ROUND {sheet.round}: surplus of {name}",
        grounds(chosen, slate),
        "{name} keeps the quota of {quota}, and passes on {surplus}.",
        "Each paper's value is multiplied by {surplus} / {format_votes(total)}, and cut to five places.",
      ]
    }
    :exclusion => [
      "ROUND {sheet.round}: exclusion of {name}",
      grounds(chosen, slate),
      "Each paper moves on at its present value. The quota is {quota}.",
    ]
  }
}

fn grounds(chosen: Choice, slate: [Candidate]) -> Text {
  name = name_of(chosen.candidate, slate)
  (extreme, comparison) = match chosen.task {
    :surplus => ("the largest surplus", "more")
    :exclusion => ("the fewest votes", "fewer")
  }

  match chosen.grounds {
    :outright => "{name} has {extreme}."
    // Later rounds may have taken some of these out of the tie, whatever they had in this one.
    :earlier_round(round, tied) if tied.size > 2 => "{names_of(tied, slate)} tie for {extreme}. Going back a round at a time leaves {name}, in round {round}."
    :earlier_round(round, tied) => "{names_of(tied, slate)} tie for {extreme}. Looking back, {name} had {comparison} in round {round}."
    :lot(tied) => "{names_of(tied, slate)} were level in every round, and {name} was drawn by lot."
  }
}

fn totals_table(sheet: Sheet, slate: [Candidate]) -> List<Text> {
  (before, after) = (sheet.before, sheet.after)
  var rows: List<List<Text>> = [["Candidate", "Before", "Change", "Total"]]
  for at, row in after.rows {
    rows.push(
      figures(slate[at].name, before.rows[at].votes, row.votes) + [standing(row, sheet.next)]
    )
  }

  rows.push(figures("Exhausted", before.exhausted, after.exhausted))
  rows.push(figures("Rounding loss", before.lost, after.lost))

  // This isn't the sum of the column, so an observer who adds that up is checking something.
  valid_vote = sheet.valid_papers * one_vote
  rows.push(figures("Valid vote", if sheet.round == 1 { 0 } else { valid_vote }, valid_vote))
  table_lines(rows, [:left, :right, :right, :right])
}

fn figures(label: Str, before: Size, after: Size) -> List<Text> {
  sign = if after > before { "+" } else { "-" }
  change: Text = if after == before { "" } else { "{sign}{format_votes((after - before).abs())}" }
  [label, format_votes(before), change, format_votes(after)]
}

fn standing(row: Row, next: Next) -> Text {
  match row.standing {
    :elected(round) => "elected in round {round}"
    :excluded(round) => "excluded in round {round}"
    :continuing => if next is :finished { "not elected" } else { "" }
  }
}

pub fn working_table(bundles: [Bundle], slate: [Candidate]) -> List<Text> {
  var rows: List<List<Text>> = [["Moved to", "Papers", "Old value", "New value", "Votes"]]
  for Bundle { to, was, now, papers } in bundles {
    receiver: Text = if to is some(candidate) { slate[candidate].name } else { "Exhausted" }
    rows.push([
      receiver,
      "{papers}",
      format_votes(was),
      format_votes(now),
      format_votes(papers * now),
    ])
  }

  table_lines(rows, [:left, :right, :right, :right, :right])
}

fn declarations(sheet: Sheet, slate: [Candidate]) -> List<Text> {
  var lines = List<Text>()
  for at, row in sheet.after.rows {
    if row.standing != :elected(sheet.round) { continue }
    why = if row.votes >= sheet.quota {
      "having reached the quota"
    } else {
      "as no more candidates remain than seats"
    }

    lines.push("{name_of(at, slate)} is elected, {why}.")
  }

  lines
}

// `columns` has every round in order, and `last` is the sheet that completed the count.
pub fn result_lines(
  election: Election,
  papers: Size,
  columns: [Column],
  last: Sheet,
  slate: [Candidate],
) -> List<Text> {
  valid = last.valid_papers
  var lines: List<Text> = [
    "RESULT: {title(election)}",
    "Papers: {papers}, {valid} valid, {papers - valid} rejected. Quota: {last.quota / one_vote}.",
    "",
  ]

  lines.append(result_table(columns, last, slate))
  lines.push("")
  for at, column in columns {
    if column.lot is some(lot) {
      lines.push("Round {at + 1}: {name_of(lot.drawn, slate)} was drawn by lot: {lot.how}")
    }
  }

  lines + [outlook(last, slate)]
}

fn result_table(columns: [Column], last: Sheet, slate: [Candidate]) -> List<Text> {
  var rows: List<List<Text>> = [["Candidate"]]
  for candidate in slate { rows.push([candidate.name]) }
  rows.append([["Exhausted"], ["Rounding loss"], ["Valid vote"]])

  for at, column in columns {
    rows[0].push("Round {at + 1}")
    for line, figure in column.figures() { rows[line + 1].push(figure) }
  }

  for at, row in last.after.rows { rows[at + 1].push(standing(row, last.next)) }
  table_lines(rows, [unicode.Align.left] + List.filled(columns.size, unicode.Align.right))
}

pub fn title(election: Election) -> Text {
  "{names.isolated(election.title)}, {election.seats.with_noun("seat", "seats")}"
}

// Says what comes after this sheet.
pub fn outlook(sheet: Sheet, slate: [Candidate]) -> Text {
  match sheet.next {
    :ready(Choice { task: :surplus, candidate, .. }) =>
      "Next: the surplus of {name_of(candidate, slate)}."
    :ready(Choice { task: :exclusion, candidate, .. }) =>
      "Next: the exclusion of {name_of(candidate, slate)}."
    :tied(task, tied) => {
      stake = if task is :surplus { "whose surplus goes first" } else { "who is excluded" }
      codes = tied.map(candidate => slate[candidate].code).join(", ")
      "STOPPED for lots. The officer draws {stake}, from: {codes}."
    }
    :finished => {
      winners =
        List.filled_by(slate.size, at => Size(at)).filter(at => sheet.after.rows[at].is_elected())
      "The count is complete. Elected: {names_of(winners, slate)}."
    }
  }
}

// A name as it's put in a sentence. A table is given the bare name.
fn name_of(candidate: Size, slate: [Candidate]) -> Text { names.isolated(slate[candidate].name) }

fn names_of(candidates: [Size], slate: [Candidate]) -> Text {
  names.listed(candidates.map(candidate => name_of(candidate, slate)))
}
