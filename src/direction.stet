// Keeps a line reading from left to right, whatever script the names in it are in.
import unicode

const left_to_right_mark = "\u{200e}"
const embed_left_to_right = "\u{202a}"
const embed_right_to_left = "\u{202b}"
const end_embedding = "\u{202c}"

// Left alone, right-to-left text takes the figures after it along, or even the whole line. Once
// it's isolated, it's laid out by itself, in the direction of its first letter, and stays in its
// place. Any other text is returned unchanged.
//
// Unicode's newer isolates are meant for this, but FriBidi mixes up two that are on one line.
pub fn isolated(text: Str) -> Text {
  if not has_right_to_left(text) { return text }

  first_letter = text.chars.first_where(char => unicode.is_letter(char))
  is_backward = first_letter is some(letter) and is_right_to_left(letter)
  embedding = if is_backward { embed_right_to_left } else { embed_left_to_right }
  "{left_to_right_mark}{embedding}{text}{end_embedding}{left_to_right_mark}"
}

pub fn has_right_to_left(text: Str) -> Bool {
  not text.is_ascii() and text.chars.any(char => is_right_to_left(char))
}

// These are the blocks that Unicode sets aside for such scripts, less the Persian digits, which are
// laid out as Latin ones are.
fn is_right_to_left(char: Char) -> Bool {
  char is '\u{590}'..='\u{6ef}' | '\u{6fa}'..='\u{8ff}' | '\u{fb1d}'..='\u{fdff}'
    | '\u{fe70}'..='\u{fefe}' | '\u{10800}'..='\u{10fff}' | '\u{1e800}'..='\u{1efff}'
}
