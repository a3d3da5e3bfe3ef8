import random { Rng }
import ./samples { one_of, refusal_of }

fn refusal(source: Str) -> Text { refusal_of(() => parse(source)) }

fn person(name: Str, held: List<Text>) -> Person {
  Person { name: Name { text: name, key: key_of(name) }, qualifications: Set.of(held) }
}

test "a roster lists people and their qualifications" {
  expect parse("Ana Silva: Operator, line  lead\n# still in training\nBen:  none")
    == [person("Ana Silva", ["operator", "line lead"]), person("Ben", [])]
}

test "nobody can be listed twice, however the name is spelled" {
  expect refusal("Ana Silva: a\n\nANA  silva: b") == "3: ANA silva is already listed on line 1"
}

// Each row has the ways that one part of a name gets typed, with a bar between them.
const letters: List<Text> = [
  "a|A|\u{ff41}",
  "i|I|ı|İ|I\u{307}",
  "é|É|e\u{301}",
  "ß|SS|ss",
  "σ|ς|Σ",
  "fl|FL|\u{fb02}",
  "李",
]

const gaps = "| |\t|\u{a0}|\u{200b}|\u{2800}|\u{3164}|-|\u{2011}|–|.|. |'|’|´|`|\u{2bb}|\u{2bc}"

fn typed(name: [Int], edit rng: Rng) -> Text {
  name.map(letter => one_of(letters[letter], edit rng) + one_of(gaps, edit rng)).join("")
}

test "two names are one person just when they have the same letters" (seed: Int) {
  var rng = random.new(seed)
  name = List.filled_by(1 + rng.below(4), _ => rng.below(letters.size))
  other = name.map(letter => if rng.below(4) == 0 { rng.below(letters.size) } else { letter })
  problem = refusal("{typed(name, edit rng)}: a\n{typed(other, edit rng)}: a")
  if other == name {
    expect problem.ends_with(" is already listed on line 1")
  } else {
    expect problem == "accepted"
  }
}

test "an accent, an initial or a number tells two people apart" {
  expect refusal("Zoe: none\nZoë: none\nZoe B.: none\nZoe 1: none\nZoe 2: none") == "accepted"
}

const names = "Ana|de Luca|Émile|İpek|ʻIolani|Ωμέγα|Жанна|李娜|علي|अनु|007|٧ Ali"
const invisible = "|\t|\u{a0}|\u{200b}|\u{2060} |\u{3164}"
const marks = "//|/*|--|-|;|%|!|*|~~|(|[|<!--|>|'|\"|_|=|—|•|✗|＃|❌|\u{336}"

test "a roster is its people, unless a heading or a mark has it refused" (seed: Int) {
  var rng = random.new(seed), source = "", people = List<Person>(), mistakes = List<Int>()
  for number in 1..=rng.between(1, 5) {
    indent = one_of(invisible, edit rng)
    name = "{one_of(invisible, edit rng)}{one_of(names, edit rng)} {number}"
    match rng.below(6) {
      0 => {
        source.add("{name}:{one_of(invisible, edit rng)}\n")
        mistakes.push(number)
      }
      1 => {
        source.add("{indent}{one_of(marks, edit rng)}{name}: a\n")
        mistakes.push(number)
      }
      2 => source.add("# {name}:{one_of("| a", edit rng)}\n")
      3 => {
        source.add("{name}: {one_of("none|None|NONE", edit rng)}\n")
        people.push(person(unicode.trim(name), []))
      }
      else => {
        source.add("{name}: {one_of("a|A|none, a", edit rng)}\n")
        people.push(person(unicode.trim(name), ["a"]))
      }
    }
  }

  if mistakes.first() is some(number) {
    expect refusal(source).starts_with("{number}: ")
  } else {
    expect parse(source) == people
  }
}

test "a malformed line is refused" {
  expect refusal("Ana") == `1: expected "NAME: QUALIFICATION, ..."`
  expect refusal(": a") == "1: a name is missing"
  expect refusal("Ana: a,, b") == "1: a name is missing"
  expect refusal("Ana, Ben: a") == `1: a name can't have a comma or a colon, but "Ana, Ben" does`
}
