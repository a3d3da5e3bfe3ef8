// What procedures, rosters and batch files have in common: lines, comments and names.
import unicode

// A line of input, without the space around it.
pub data Line { number: Int, text: Text }

pub data InputError { line_number: Int, message: Text }

// A name as it was typed, and the key that it's compared by.
pub data Name { text: Text, key: Text }

pub fn Line.error(self, message: Str) -> InputError { InputError { line_number: @number, message } }

// Returns the lines that say something, with each run of spaces or tabs made into one space.
pub fn read_lines(source: Str) -> List<Line> {
  // Unless the file is refused, a line is read whole, or else it's blank or all comment.
  claim if succeeds {
    every index, raw in source.trim_prefix("\u{feff}").lines() {
      text = unicode.words(raw).join(" ")
      result.has(Line { number: index + 1, text }) or text.is_empty() or text.starts_with("#")
    }
  }

  // No comment, and no name with a "#", is ever read.
  claim if succeeds {
    every line in result { not line.text.has('#') }
  }

  var lines = List<Line>()
  for index, raw in source.trim_prefix("\u{feff}").lines() {
    line = Line { number: index + 1, text: unicode.words(raw).join(" ") }

    // An editor may show what follows as a line of its own, while here it could be in a comment.
    if unicode.trim(raw).chars.any(is_line_break) {
      fail line.error("this line has a line break other than LF or CR LF")
    }

    if line.text.starts_with("#") {
      // This could be a person who goes by a number, as in "#12: operator".
      if starts_with_digit(line.text.trim_chars("#")) {
        fail line.error("a name can't have a \"#\", and a comment here can't begin with a number")
      }

      continue
    }

    // Nothing can tell a name such as "line # B" from a comment.
    if line.text.has('#') {
      fail line.error("a name can't have a \"#\", and a comment goes on a line of its own")
    }

    // Such a character could pass one person off as two, or garble the report.
    for c in line.text.chars {
      if c.is_unsafe_to_print() { fail line.error("this line has a control character") }
    }

    if not line.text.is_empty() { lines.push(line) }
  }

  lines
}

fn is_line_break(c: Char) -> Bool {
  c is '\r' | '\u{b}' | '\u{c}' | '\u{85}' | '\u{2028}' | '\u{2029}'
}

fn starts_with_digit(text: Str) -> Bool { text.chars.first() is some(c) and unicode.is_digit(c) }

// Two spellings that differ only in case, or in ways that can't be seen, have the same key.
pub fn key_of(name: Str) -> Text {
  var visible = ""
  for c in name.chars {
    if not unicode.is_default_ignorable(c) { visible.push_char(c) }
  }

  with_plain_i(unicode.name_key(unicode.words(visible).join(" ")))
}

// English pairs I with i, while Turkish pairs I with ı and İ with i, so all four are one letter.
// Unicode folds İ to an i and a separate dot, and other accents may come between the two.
fn with_plain_i(folded: Str) -> Text {
  var plain = "", is_on_i = false
  for c in unicode.nfd(folded).replace("ı", "i").chars {
    if unicode.category(c) is not :nonspacing_mark { is_on_i = c == 'i' }
    if not (is_on_i and c == '\u{307}') { plain.push_char(c) }
  }

  unicode.nfc(plain)
}

// Reads `part` of this line as one name.
pub fn Line.name(self, part: Str) -> Name {
  text = part.trim()
  key = key_of(text)
  if key.is_empty() { fail @error("a name is missing") }
  if text.has(',') or text.has(':') {
    fail @error("a name can't have a comma or a colon, but \"{text}\" does")
  }

  Name { text, key }
}

// Reads `part` of this line as one or more names, with commas between them.
pub fn Line.names(self, part: Str) -> List<Name> { part.split(',').map(each => @name(each)) }

test "comments, blank lines and extra space are dropped" {
  expect read_lines("\u{feff}# title\r\n\r\n \ta \u{a0} b \r\nc")
    == [Line { number: 3, text: "a b" }, Line { number: 4, text: "c" }]
}

test "a # that could be part of a name is refused" {
  name =
    each("press #2", "press # 2", "press ##2", "press#2", "line #b", "C#", "C# coder", "b #, c")
  expect read_lines("a\nx: {name}{each("", " # note")}") fails InputError { line_number: 2, .. }
  expect read_lines("a\n #12: operator") fails InputError { line_number: 2, .. }
}

test "a comment after other text is refused, however it's spaced" {
  before = each("", " ", "   ", "\t", "\u{a0}")
  comment = each("#", "#note", "#\tnote", "## note", "# on press #2")
  expect read_lines("a\nb{before}{comment}") fails InputError { line_number: 2, .. }
}

test "a comment is a whole line" {
  comment = each("#", "#step b: x", "## Weighing", "# 1. Weighing", "# on press #2")
  indent = each("", "  ", "\t", "\u{a0}")
  expect read_lines("{indent}{comment}\na") == [Line { number: 2, text: "a" }]
}

test "a rule can't be lost behind an unusual line break" {
  line_break = each("\r", "\u{b}", "\u{c}", "\u{85}", "\u{2028}", "\u{2029}")
  expect read_lines("a\n{each("# rules", "b")}{line_break}different a, b") fails InputError {
    line_number: 2,
    ..,
  }

  expect read_lines("{line_break}a{line_break}\r\n") == [Line { number: 1, text: "a" }]
}

test "control characters are refused" {
  expect read_lines("a\nb\u{1b}[2J") fails InputError { line_number: 2, .. }
}

expect key_of("Zoe\u{308} \u{200b} LEE") == key_of("zoë lee")
expect key_of("Zoe") != key_of("Zoë")

test "no letter's case changes its key, by English or Turkish rules, with or without accents" {
  for code in 0..0x20000 {
    letter = Char.of(u32(code)) else continue
    if not unicode.is_upper(letter) and not unicode.is_lower(letter) { continue }

    for accents in ["", "\u{301}", "\u{307}", "\u{323}", "\u{328}\u{303}"] {
      name = unicode.nfd("{letter}{accents}")
      turkish_upper = unicode.upper(name.replace("i", "İ"))
      turkish_lower = unicode.lower(name.replace("I\u{307}", "i").replace("I", "ı"))
      for recased in [unicode.upper(name), unicode.lower(name), turkish_upper, turkish_lower] {
        expect key_of(recased) == key_of("{letter}{accents}")
      }
    }
  }
}

test "a dot on any other letter counts, and so does any other accent on an i" {
  names = ["iz", "iż", "íz", "îz", "ïz", "ịz", "įz"]
  expect Set.of(names.map(key_of)).size == names.size
}
