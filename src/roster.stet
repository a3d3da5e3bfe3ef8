// The people who can sign, and what each is qualified for.
import unicode
import ./input

// A position in the roster.
pub type PersonId = Size

// `qualifications` holds the keys of their names.
pub data Person { name: Text, qualifications: Set<Text> }

// Reads lines such as "Ana Silva: operator, checker".
pub fn parse(source: Str) -> List<Person> {
  var people = List<Person>(), listed_on = Map<Text, Int>()
  for line in input.read_lines(source) {
    (before, some(after)) =
      line.text.cut(':') else fail line.error("expected \"NAME: QUALIFICATION, ...\"")

    // Someone who was listed twice could verify their own work.
    name = line.name(before)
    if listed_on.put(letters_of(name.key), line.number) is some(earlier) {
      fail line.error("{name.text} is already listed on line {earlier}")
    }

    held: List<input.Name> = if after.is_blank() { [] } else { line.names(after) }
    people.push(Person { name: name.text, qualifications: Set.of(held.map(each => each.key)) })
  }

  people
}

// People are told apart only by their letters and digits, so "De Luca" is "DeLuca". That would be
// unsafe for qualifications, where "press 1.2" isn't "press 12".
pub fn letters_of(key: Str) -> Text {
  letters = unicode.split_where(key, is_separator).join("")

  // Turkish pairs I with ı and İ with i, which Unicode's default case rules don't.
  unicode.name_key(unicode.nfkc(letters)).replace("ı", "i").replace("i\u{307}", "i")
}

// Unicode counts these two apostrophes as letters.
fn is_separator(c: Char) -> Bool {
  c.is_space() or unicode.is_punctuation_or_symbol(c) or c is '\u{2bb}' | '\u{2bc}'
}
