// test/layout.py also lays the sheets out, and reads them as a person would.
import sim
import ./choice { Choice, Grounds }
import ./commands
import ./console
import ./count
import ./report
import ./sheet { Sheet }
import ./terms { Candidate }

// ## Comparing

test "two candidates can't have the same name" {
  var desk = console.after(["CANDIDATE js1: John Smith"])
  expect desk.send("CANDIDATE js2: JOHN SMITH").starts_with("ERR exists: another candidate")
  desk.accept(["CANDIDATE js2: John Smith (Leeds)"])
}

test "a name is still taken in Turkish capitals, or with a space more or less" {
  var desk = console.after([
    "CANDIDATE a: Ayşe Yıldız",
    "CANDIDATE b: Ann McKay",
    "CANDIDATE c: İpek Can",
    "CANDIDATE d: José Díaz",
  ])
  name = each("AYŞE YILDIZ", "Ann Mc Kay", "AnnMcKay", "ipek can")
  expect desk.send("CANDIDATE e: {name}").starts_with("ERR exists")
  desk.accept(["CANDIDATE e: Jose Diaz"])
}

// Each row has ways of writing one letter. No two rows are the same letter.
const spellings: List<List<Text>> = [
  ["i", "I", "ı", "İ", "I\u{307}", "i\u{307}"],
  ["í", "Í", "i\u{301}", "ı\u{301}", "İ\u{301}"],
  ["ị", "Ị", "ı\u{323}", "İ\u{323}"],
  ["z", "Z"],
  ["ż", "Ż", "z\u{307}"],
  ["ş", "Ş", "S\u{327}"],
  ["σ", "ς", "Σ"],
]

const gaps = ["", " ", "  ", "\u{a0}", "\u{3000}", "\u{200b}"]

type Letter = Size where it < spellings.size
type Letters = List<Letter> where 1 <= it.size <= 4

fn written_anyhow(letters: [Letter]) -> Text {
  letters.map(letter => "{sim.one_of(gaps)}{sim.one_of(spellings[letter])}").join("")
}

test "a name is taken just when another has the same letters, however either is written" (
  letters: Letters,
  change: Letter?,
) {
  var others = copy letters
  if change is some(letter) { others[Sim.below(others.size)] = letter }
  var desk = console.after(["CANDIDATE a: {written_anyhow(letters)}"])
  reply = desk.send("CANDIDATE b: {written_anyhow(others)}")
  expect reply.starts_with(if others == letters { "ERR exists" } else { "OK" })
}

test "in every script, a name is taken in capitals and in small letters" {
  for char in allowed_chars("Cased") {
    name = "x{char}x"
    var desk = console.after(["CANDIDATE a: {name}"])
    for other in [unicode.upper(name), unicode.lower(name)] {
      expect desk.send("CANDIDATE b: {other}").starts_with("ERR exists")
    }
  }
}

test "a name that's pasted with a no-break space is still the same name" {
  var desk = console.after(["CANDIDATE ann: Ann Okafor"])
  expect desk.send("CANDIDATE ann2: Ann\u{a0}Okafor").starts_with("ERR exists")
}

test "a no-break space isn't a name" {
  var desk = console.after([])
  expect desk.send("CANDIDATE ann: \u{a0}").starts_with("ERR usage")
}

// Every character that has the Unicode property, less those that no remark may have.
fn allowed_chars(property: Str) -> List<Char> {
  ranges = unicode.property_ranges(property) else panic("there's no such property")
  var chars = List<Char>()
  for at in 0..ranges.size by 2 {
    for code in ranges[at]..=ranges[at + 1] { chars.push(Char(u32(code))) }
  }

  chars.filter(char => not char.is_unsafe_to_print())
}

test "names that differ only in what can't be seen are the same name" {
  var desk = console.after(["CANDIDATE bob: Bob Díaz"])
  var disguises: List<Text> = ["Bo bDíaz", "BobDíaz"]
  for space in allowed_chars("White_Space") {
    disguises.append(["Bob{space}Díaz", "Bob {space}Díaz", "{space}Bob Díaz{space}"])
  }

  for unseen in allowed_chars("Default_Ignorable_Code_Point") {
    disguises.append(["Bob Di{unseen}\u{301}az", "Bob {unseen} Díaz", "{unseen} Bob Díaz{unseen}"])
  }

  for name in disguises {
    expect desk.send("CANDIDATE other: {name}").starts_with("ERR exists")
  }

  // What can be seen still counts, and a name may need a joiner.
  desk.accept(["CANDIDATE a: Bob Diaz", "CANDIDATE b: Bob-Díaz"])
  expect desk.send("CANDIDATE d: علی\u{200c}رضا") == "OK added candidate d: علی\u{200c}رضا"
}

test "no command takes a remark in which nothing can be seen" {
  blanks = allowed_chars("White_Space") + allowed_chars("Default_Ignorable_Code_Point")
  command = each(
    "ELECTION 1",
    "CANDIDATE a",
    "DOUBT",
    "VOID b1",
    "ACCEPT b1/1 a",
    "REJECT b1/1",
    "SETTLE b1/1 first",
    "LOT a",
  )
  var desk = console.after([])
  for blank in blanks {
    expect desk.send("{command}: {blank} {blank}").starts_with("ERR usage")
  }
}

// ## Listing

// Returns a desk that has counted the first round. The candidates' codes are a, b, c and so on.
fn after_one_round(seats: Int, names: [Str], rankings: [Str]) -> console.Desk {
  var desk = console.sealed(seats, rankings, commands.lettered(names))
  desk.accept(["COUNT"])
  desk
}

const surnames_first = ["Okafor, Ann", "Lee, Martin", "Thomas, Grace"]

test "winners whose names have commas are declared with semicolons between them" {
  declaration = "  The count is complete. Elected:"
  query = each("SHEET", "RESULT", "STATUS")
  var three = after_one_round(3, surnames_first, ["a"])
  expect three.send(query)
    .contains("{declaration} Okafor, Ann; Lee, Martin; and Thomas, Grace.\nOK")
  var two = after_one_round(2, ["Okafor, Ann", "Bob"], ["a"])
  expect two.send(query).contains("{declaration} Okafor, Ann; and Bob.\nOK")
}

test "a tie between names with commas has semicolons, but not between their codes" {
  var desk = after_one_round(1, surnames_first, ["a", "b a", "c"])
  expect desk.send("SHEET")
    .contains("  STOPPED for lots. The officer draws who is excluded, from: a, b, c.\nOK")
  sheet = desk.send("LOT b: a hat")
  expect sheet.contains(
    "  Okafor, Ann; Lee, Martin; and Thomas, Grace were level in every round, and Lee, Martin was drawn by lot.\n"
  )
  expect sheet.contains("  The count is complete. Elected: Okafor, Ann.\nOK")
}

// How a name is written: with no comma, or with that of some script.
table Style  | between: Str {
  plain      | " "
  latin      | ", "
  unspaced   | ","
  arabic     | "، "
  full_width | "，"
  ideograph  | "、"
}

type Standers = List<(Style, Bool)> where it.size <= 6

// Takes a list apart as a reader would: at its semicolons, or if it has none, at every comma.
fn read_back(list: Str) -> List<Text> {
  var breaks: List<Text> = ["; and ", "; "]
  if not list.has(';') {
    breaks = [" and "] + Style.all[1..].map(style => "{style.between}")
  }

  var marked: Text = list
  for between in breaks { marked = marked.replace(between, "|") }
  marked.split('|').map(name => "{name}")
}

// Returns the line in which the sheet would explain this candidate's exclusion.
fn why_chosen(sheet: Sheet, candidate: Size, grounds: Grounds, slate: [Candidate]) -> Text {
  choice = Choice { task: :exclusion, candidate, grounds }
  report.sheet_lines(Sheet { ..sheet, choice }, none, slate)[1]
}

test "any list of names reads back as just those people, and has semicolons only if it must" (
  standers: Standers,
) {
  var rivals = List<Candidate>(), in_list = List<Size>()
  for at, (style, is_listed) in standers {
    rivals.push(Candidate { code: "c{at}", name: "Lee{style.between}No{at}" })
    if is_listed { in_list.push(at) }
  }

  if in_list.size < 2 { return }

  var (_, sheet) = count.start([[0]], rivals.size, 1)
  sheet.next = :finished
  for at in 0..rivals.size {
    sheet.after.rows[at].standing = if in_list.has(at) { :elected(1) } else { :continuing }
  }

  for list in [
    report.outlook(sheet, rivals).trim_prefix("The count is complete. Elected: ").trim_suffix("."),
    why_chosen(sheet, in_list[0], :lot(in_list), rivals).cut_text(" were level").0,
    why_chosen(sheet, in_list[0], :earlier_round(1, in_list), rivals).cut_text(" tie for").0,
  ] {
    expect read_back(list.replace("\u{200e}\u{202a}", "").replace("\u{202c}\u{200e}", ""))
      == in_list.map(at => rivals[at].name)
    expect list.has(';') == in_list.any(at => standers[at].0 is not :plain)
  }
}

// ## Laying out

expect isolated("שרה (2)") == "\u{200e}\u{202b}שרה (2)\u{202c}\u{200e}"
expect isolated("Sara כהן") == "\u{200e}\u{202a}Sara כהן\u{202c}\u{200e}"

test "text that can't turn a line round gains nothing" {
  text = each("Ann", "Bob Díaz", "Иван", "王芳", "अनीता", "Ann\u{feff}", "Ann ۲", "ﬁn", "(2)")
  expect isolated(text) == text
}

test "a right-to-left name is isolated in rows and sentences, and the marks take up no columns" {
  (_, sheet) = count.start([[0], [0], [1]], 2, 1)
  rivals = [Candidate { code: "a", name: "שרה כהן" }, Candidate { code: "b", name: "Bob" }]
  name = isolated(rivals[0].name)
  expect report.sheet_lines(sheet, none, rivals)[3..].join("\n") == """
    Candidate       Before    Change    Total
    {name}        0.00000  +2.00000  2.00000  elected in round 1
    Bob            0.00000  +1.00000  1.00000  not elected
    Exhausted      0.00000            0.00000
    Rounding loss  0.00000            0.00000
    Valid vote     0.00000  +3.00000  3.00000

    {name} is elected, having reached the quota.
    The count is complete. Elected: {name}.
    """
}
