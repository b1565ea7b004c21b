// What the server answers. A reply is any number of indented lines, and then one that begins with
// OK or ERR. News for a watcher comes between replies, in lines that begin with a star.
import unicode
import ./names

pub data Reply { lines: List<Text> = [], summary: Text }

pub type RefusalKind =
  | unknown   // There's no such command.
  | usage     // The command is malformed.
  | token     // The sign-in failed.
  | denied    // The command is for someone else.
  | phase     // The election isn't at that stage.
  | missing   // What it names or needs isn't there.
  | exists    // That code, label or name is taken, or that batch has been checked.
  | mismatch  // It doesn't agree with what was entered.
  | tie       // The count is stopped for a drawing of lots.
  | busy      // Something else got in the way, so look again and retry.
  | full      // A limit on size has been reached.
  | down      // The change couldn't be saved, or may not have been.

// A refused command changes nothing, except that after `:down` it may have been saved.
pub data Refusal { kind: RefusalKind, reason: Text }

pub fn Refusal.new(kind: RefusalKind, take reason: Text) -> Refusal { Refusal { kind, reason } }

pub fn Refusal.on_wire(self) -> Text { "ERR {@kind.name}: {@reason}\n" }

pub fn Reply.on_wire(self) -> Text { "{prefixed("  ", @lines)}OK {@summary}\n" }

pub fn news_on_wire(lines: [Text]) -> Text { prefixed("* ", lines) }

fn prefixed(prefix: Str, lines: [Text]) -> Text {
  var text = ""
  for line in lines { text.add("{prefix}{line}\n") }
  text
}

pub fn table_lines(rows: [List<Text>], alignments: [unicode.Align]) -> List<Text> {
  text = unicode.format_table(rows, alignments)
  lines = text.lines()
  List.filled_by(lines.size, at => names.isolated_in_row(lines[at], rows[at]))
}
