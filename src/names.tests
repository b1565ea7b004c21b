// test/layout.py lays the sheets out, and reads them as a person would.

expect isolated("שרה (2)") == "\u{200e}\u{202b}שרה (2)\u{202c}\u{200e}"
expect isolated("Sara כהן") == "\u{200e}\u{202a}Sara כהן\u{202c}\u{200e}"

test "text that can't turn a line round gains nothing" {
  text = each("Ann", "Bob Díaz", "Иван", "王芳", "अनीता", "Ann\u{feff}", "Ann ۲", "ﬁn", "(2)")
  expect isolated(text) == text
}
