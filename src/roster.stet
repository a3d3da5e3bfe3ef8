// The people who can sign, and what each is qualified for.
import unicode
import ./input { Name, key_of }

// A position in the roster.
pub type PersonId = Size

// `qualifications` holds the keys of their names.
pub data Person { name: Name, qualifications: Set<Text> }

// The word for having no qualification, which is never one itself.
pub const no_qualification = "none"

// Reads lines such as "Ana Silva: operator, checker".
pub fn parse(source: Str) -> List<Person> {
  var people = List<Person>(), listed_on = Map<Text, Int>()
  for line in input.read_lines(source) {
    (before, some(after)) =
      line.text.cut(':') else fail line.error("expected \"NAME: QUALIFICATION, ...\"")

    // A heading mustn't pass for a person, so having no qualification has to be spelled out.
    if key_of(after).is_empty() {
      fail line.error(
        `write "NAME: none" for someone with no qualification, and begin a heading with "#"`
      )
    }

    // Nor may someone who was crossed off, as in "// Cy". A key has only the visible characters.
    name = line.name(before)
    if not starts_with_letter_or_digit(name.key) {
      fail line.error(`begin a person's name with a letter or a digit, and a comment with "#"`)
    }

    // Someone who was listed twice could verify their own work.
    if listed_on.put(letters_of(name.key), line.number) is some(earlier) {
      fail line.error("{name.text} is already listed on line {earlier}")
    }

    held = line.names(after).map(each => each.key).filter(key => key != no_qualification)
    people.push(Person { name, qualifications: Set.of(held) })
  }

  people
}

fn starts_with_letter_or_digit(text: Str) -> Bool {
  text.chars.first() is some(c) and (unicode.is_letter(c) or unicode.is_digit(c))
}

// Names with the same letters and digits, such as "De Luca" and "DeLuca", may be one person. That's
// reason enough to refuse a roster, but never to match a name: "N/A" isn't a signature of NA's.
fn letters_of(key: Str) -> Text {
  key_of(unicode.nfkc(unicode.split_where(key, is_separator).join("")))
}

// Unicode counts these two apostrophes as letters.
fn is_separator(c: Char) -> Bool {
  c.is_space() or unicode.is_punctuation_or_symbol(c) or c is '\u{2bb}' | '\u{2bc}'
}
