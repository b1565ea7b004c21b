// The rules for names: when two are the same, how several are listed, and how one in a
// right-to-left script keeps its place on a line. README.md says what a user sees of each.
import unicode

// ## Comparing

const dot_above = '\u{307}'

pub fn are_same(one: Str, other: Str) -> Bool { key_of(one) == key_of(other) }

// Leaves out case and spaces. Turkish pairs i with İ and ı with I, so those four are one letter.
fn key_of(name: Str) -> Text {
  var key = "", is_on_i = false
  for char in unicode.nfd(unicode.name_key(as_seen(name).replace(" ", ""))).chars {
    if unicode.category(char) is not :nonspacing_mark { is_on_i = char is 'i' | 'ı' }
    if is_on_i and char == dot_above { continue }
    key.push_char(if char == 'ı' { 'i' } else { char })
  }

  key
}

// What a reader can make out, which is the words, with one space between them and nothing
// invisible.
pub fn as_seen(text: Str) -> Text {
  var visible = ""
  for char in text.chars {
    if not unicode.is_default_ignorable(char) { visible.push_char(char) }
  }

  unicode.words(visible).join(" ")
}

// ## Listing

// As in "Ann, Bob and Cy", or if any name has a comma, "Okafor, Ann; Bob; and Cy".
pub fn listed(take all: List<Text>) -> Text {
  has_comma = all.any(name => name.chars.any(char => is_comma(char)))
  (between, before_last) = if has_comma { ("; ", "; and ") } else { (", ", " and ") }
  last = all.pop() else panic("there's nobody to name")
  if all.is_empty() { last } else { "{all.join(between)}{before_last}{last}" }
}

// Arabic, Chinese and Japanese have commas of their own.
fn is_comma(char: Char) -> Bool { char is ',' | '\u{60c}' | '，' | '、' }

// ## Laying out

const left_to_right_mark = "\u{200e}"
const embed_left_to_right = "\u{202a}"
const embed_right_to_left = "\u{202b}"
const end_embedding = "\u{202c}"

// Left alone, right-to-left text takes the figures after it along, or even the whole line. Once
// it's isolated, it's laid out by itself, in the direction of its first letter, and stays in its
// place. Any other text is returned unchanged.
//
// Unicode's newer isolates are meant for this, but FriBidi mixes up two that are on one line.
pub fn isolated(text: Str) -> Text {
  if not has_right_to_left(text) { return text }

  first_letter = text.chars.first_where(char => unicode.is_letter(char))
  is_backward = first_letter is some(letter) and is_right_to_left(letter)
  embedding = if is_backward { embed_right_to_left } else { embed_left_to_right }
  "{left_to_right_mark}{embedding}{text}{end_embedding}{left_to_right_mark}"
}

// Takes a line of a table, and isolates each of its cells that has another after it. That can't be
// done beforehand, since `unicode.format_table` takes out the marks.
pub fn isolated_in_row(line: Str, cells: [Text]) -> Text {
  var done = "", rest = line
  for cell in cells[..cells.size - 1] {
    if has_right_to_left(cell) and rest.cut_text(cell) is (before, some(after)) {
      done.add("{before}{isolated(cell)}")
      rest = after
    }
  }

  done + rest
}

fn has_right_to_left(text: Str) -> Bool {
  not text.is_ascii() and text.chars.any(char => is_right_to_left(char))
}

// These are the blocks that Unicode sets aside for such scripts, less the Persian digits, which are
// laid out as Latin ones are.
fn is_right_to_left(char: Char) -> Bool {
  char is '\u{590}'..='\u{6ef}' | '\u{6fa}'..='\u{8ff}' | '\u{fb1d}'..='\u{fdff}'
    | '\u{fe70}'..='\u{fefe}' | '\u{10800}'..='\u{10fff}' | '\u{1e800}'..='\u{1efff}'
}
