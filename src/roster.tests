fn problem_in(source: Str) -> Text {
  _ = parse(source) catch e { return "{e.line_number}: {e.message}" }
  "no problem"
}

test "a roster lists people and their qualifications" {
  expect parse("Ana Silva: Operator, line  lead\nBen:  # still in training") == [
    Person { name: "Ana Silva", qualifications: Set.of(["operator", "line lead"]) },
    Person { name: "Ben", qualifications: Set() },
  ]
}

test "nobody can be listed twice, however the name is spelled" {
  expect problem_in("Ana Silva: a\n\nANA  silva: b") == "3: ANA silva is already listed on line 1"
}

test "a malformed line is refused" {
  expect problem_in("Ana") == `1: expected "NAME: QUALIFICATION, ..."`
  expect problem_in(": a") == "1: a name is missing"
  expect problem_in("Ana: a,, b") == "1: a name is missing"
  expect problem_in("Ana, Ben: a") == `1: a name can't have a comma or a colon, but "Ana, Ben" does`
}
