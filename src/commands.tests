// The lines that set an election up and key its papers, for a desk or for a scene.

// A candidate is written as in the command, with a code and then a name.
pub fn setup(seats: Int, title: Str, candidates: [Text]) -> List<Text> {
  ["ELECTION {seats}: {title}"] + candidates.map(candidate => "CANDIDATE {candidate}")
}

// Gives each candidate their own name as a code.
pub fn named(names: [Str]) -> List<Text> { names.map(name => "{name}: {name}") }

// Gives the candidates the codes a, b, c and so on.
pub fn lettered(names: [Str]) -> List<Text> {
  List.filled_by(names.size, at => "{Char(u8('a') + u8(at))}: {names[at]}")
}

pub fn batch(label: Str, rankings: [Str]) -> List<Text> {
  keying("BATCH {label} {rankings.size}", label, rankings)
}

pub fn check(label: Str, rankings: [Str]) -> List<Text> { keying("CHECK {label}", label, rankings) }

fn keying(beginning: Str, label: Str, rankings: [Str]) -> List<Text> {
  var lines: List<Text> = [beginning]
  for ranking in rankings { lines.push("PAPER {ranking}") }
  lines + ["END {label}"]
}
