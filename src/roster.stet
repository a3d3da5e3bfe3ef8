// The people who can sign, and what each is qualified for.
import ./input

// A position in the roster.
pub type PersonId = Size

// `qualifications` holds the keys of their names.
pub data Person { name: Text, qualifications: Set<Text> }

// Reads lines such as "Ana Silva: operator, checker".
pub fn parse(source: Str) -> List<Person> {
  var people = List<Person>(), listed_on = Map<Text, Int>()
  for line in input.read_lines(source) {
    (before, some(after)) =
      line.text.cut(':') else fail line.error("expected \"NAME: QUALIFICATION, ...\"")

    // Someone who was listed twice could verify their own work.
    name = line.name(before)
    if listed_on.put(name.key, line.number) is some(earlier) {
      fail line.error("{name.text} is already listed on line {earlier}")
    }

    held: List<input.Name> = if after.is_blank() { [] } else { line.names(after) }
    people.push(Person { name: name.text, qualifications: Set.of(held.map(each => each.key)) })
  }

  people
}
